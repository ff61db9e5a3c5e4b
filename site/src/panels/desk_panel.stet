// The proposed settings, with a switch for each speaker.
import icons { Icon }
import ../state/hooks
import ../state/session
import ../state/store
import ./desk_table { DeskTable, SpeakerNumber }

pub view DeskPanel() {
  <section id="desk" class={hooks.keeps_height} aria-label="Sound desk">
    <h2>"Sound desk for {session.service.name}"</h2>
    <DeskTable
      channels={session.proposed_channels}
      desk={store.plan.desk}
      label="Proposed settings"
    >
      view speaker(listed) {
        <div class="channel">
          <input
            id={hooks.lasting_id("switch", listed.id)}
            type="checkbox"
            role="switch"
            aria-label="{listed.name} is on"
            checked={listed.is_on}
            on.change={session.change_service(service => service.set_speaker(listed.id, checked))}
          />
          <SpeakerNumber number={listed.number} is_on={listed.is_on}/>
          <button
            id={hooks.lasting_id("name", listed.id)}
            class="plain"
            aria-pressed={session.selection == :speaker(listed.id)}
            on.click={session.select(:speaker(listed.id))}
          >
            {listed.name}
          </button>
        </div>
      }
    </DeskTable>
    if not session.notes.is_empty() {
      <ul class="advice" aria-label="Advice">
        for i, note in session.notes key i { <li><Icon name={icons.lightbulb}/>{note}</li> }
      </ul>
    }
  </section>
}
