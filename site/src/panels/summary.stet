// How the service sounds in a sentence, and the key to the marks on the plan.
import ../drawing/pews { SeatMark }
import ../rules/scene { Verdict }
import ../rules/survey { Survey }
import ../rules/wording { gain, headline, verdict_name }
import ../state/session

pub view Summary() {
  <div class="summary">
    <hgroup role="status">
      <h2 class.has-echo={session.seats.count(:echo) > 0}>{headline(session.seats)}</h2>
      <p>
        if session.has_delays {
          {gain(session.delayed_seats, session.undelayed_seats)}
        } else if session.scene.speakers.any(speaker => speaker.built_in_delay > 0) {
          "This is the hall with the desk's delays at zero. Built-in delays remain."
        } else {
          "This is the hall with every delay at zero."
        }
      </p>
    </hgroup>
    <div class="segmented" role="group" aria-label="Compare">
      <button aria-pressed={not session.has_delays} on.click={session.show_delays(false)}>
        "Without delays"
      </button>
      <button aria-pressed={session.has_delays} on.click={session.show_delays(true)}>
        "With delays"
      </button>
    </div>
  </div>
}

pub view Legend(seats: Survey) {
  <ul class="legend" aria-label="Seats">
    for verdict in Verdict.all {
      <li>
        <svg viewBox="-26 -26 52 52" aria-hidden="true"><SeatMark verdict={verdict}/></svg>
        "{verdict_name(verdict)} " <b>"{seats.count(verdict)}"</b>
      </li>
    }
  </ul>
}
