// The proposed settings, with a switch for each speaker.
import icons { Icon }
import ../state/hooks
import ../state/session
import ../state/store
import ./desk_table { DeskTable, SpeakerNumber }

pub view DeskPanel() {
  <section id="desk" class={hooks.keeps_height} aria-label="Sound desk">
    <h2>"Sound desk for {session.service.name}"</h2>
    <DeskTable
      channels={session.proposed_channels}
      desk={store.plan.desk}
      label="Proposed settings"
    >
      view speaker(row) {
        <div class="channel">
          <input
            id={hooks.lasting_id("switch", row.id)}
            type="checkbox"
            role="switch"
            aria-label="{row.name} is on"
            checked={row.is_on}
            on.change={session.change_service(service => service.set_speaker(row.id, checked))}
          />
          <SpeakerNumber number={row.number} is_on={row.is_on}/>
          <button
            id={hooks.lasting_id("name", row.id)}
            class="plain"
            aria-pressed={session.selection == :speaker(row.id)}
            on.click={session.select(:speaker(row.id))}
          >
            {row.name}
          </button>
        </div>
      }
    </DeskTable>
    if not session.notes.is_empty() {
      <ul class="advice" aria-label="Advice">
        for i, note in session.notes key i { <li><Icon name={icons.lightbulb}/>{note}</li> }
      </ul>
    }
  </section>
}
