// What one seat hears, under the plan.
import icons { Icon }
import widgets/menus
import ../rules/hearing { Hearing }
import ../rules/wording { explanation, seat_name }
import ../state/listening
import ../state/playback
import ../state/session
import ./arrival_chart { ArrivalChart }
import ./arrival_table { ArrivalTable }

pub view SeatPanel(hearing: Hearing) {
  <section id="seat" aria-label="What one seat hears">
    <div class="about">
      <header>
        <h3>{seat_name(hearing.pew, hearing.seat)}</h3>
        <button class="ghost icon small" aria-label="Previous seat" on.click={listening.step(-1)}>
          <Icon name={icons.chevron_left}/>
        </button>
        <button class="ghost icon small" aria-label="Next seat" on.click={listening.step(1)}>
          <Icon name={icons.chevron_right}/>
        </button>
      </header>
      <p>{explanation(hearing, session.scene.target)}</p>
      <div class="row">
        <button
          class="small"
          data-tip="Hear a clap as it reaches this seat"
          disabled={playback.listen.running}
          on.click={playback.listen(hearing)}
        >
          <Icon name={icons.headphones}/>"Listen here"
        </button>
        <menus.Popover class="small" popup_label="Arrivals at this seat" popup_class="arrivals">
          view label() { "Figures" }
          <ArrivalTable hearing={hearing}/>
        </menus.Popover>
        if session.seats.marked_count() > 0 {
          <button class="small" on.click={listening.step(1, only_marked: true)}>
            "Next marked seat"
          </button>
        }
      </div>
    </div>
    <div class="chart"><ArrivalChart hearing={hearing}/></div>
  </section>
}
