// The sheets for the sound desk, one to a service, as they're previewed and printed.
import icons { Icon }
import locale
import widgets/dialog
import ../drawing/still_plan { StillPlan }
import ../rules/channels { channels }
import ../rules/plan { Plan, Service }
import ../rules/proposal { propose, scene_of }
import ../rules/scene { Verdict }
import ../rules/survey { Survey, survey }
import ../rules/wording { allowance, conditions, headline, marked_seats, verdict_name }
import ./desk_table { DeskTable, SpeakerNumber }
import ./summary { Legend }

// A browser prints an open dialog in place of the page.
pub view SheetDialog(plan: Plan, on.close) {
  var today = locale.local_date(Clock.now()).map(day => locale.date(day)) else ""

  <dialog.Dialog class="sheets" aria-label="Desk sheets" on.close={on.close()}>
    <div class="sheet-buttons">
      <button class="primary" autofocus on.click={Window.print()}>
        <Icon name={icons.printer}/>"Print"
      </button>
      <button on.click={on.close()}>"Close"</button>
    </div>
    for service in plan.services { <Sheet plan={plan} service={service} date={@today}/> }
  </dialog.Dialog>
}

// It always has the proposed delays, even while the page is showing the hall without them.
view Sheet(plan: Plan, service: Service, date: Str) {
  live scene = scene_of(plan, service)
  live proposal = propose(plan, service)
  live rows = channels(plan, service, @proposal)
  live seats = survey(@scene, @proposal)

  <article class="sheet light">
    <p class="origin">"{plan.name} · Sound desk settings · {date}"</p>
    <h2>{service.name}</h2>
    <DeskTable
      channels={@rows}
      desk={plan.desk}
      label="Settings for {service.name}"
      is_on_paper={true}
    >
      view speaker(listed) {
        <div class="channel">
          <SpeakerNumber number={listed.number} is_on={listed.is_on}/>{listed.name}
        </div>
      }
    </DeskTable>
    if allowance(@scene) is some(line) { <p class="allowance">{line}</p> }
    <h3>{headline(@seats)}</h3>
    <StillPlan plan={plan} channels={@rows} seats={@seats}/>
    <Legend seats={@seats}/>
    <MarkedSeats seats={@seats}/>
    <p class="conditions">{conditions(@scene)}</p>
  </article>
}

view MarkedSeats(seats: Survey) {
  for verdict in [Verdict.echo, :quiet, :loud] {
    if seats.count(verdict) > 0 {
      <p class="marked"><b>"{verdict_name(verdict)}: "</b>{marked_seats(seats, verdict)}</p>
    }
  }
}
