// The buttons above the plan.
import icons { Icon }
import ../rules/units { millisecond }
import ../state/gestures
import ../state/pieces
import ../state/playback
import ../state/session

pub view Toolbar() {
  <div class="toolbar">
    <div class="segmented" role="group" aria-label="Tool">
      <button aria-pressed={gestures.tool == :arrange} on.click={gestures.pick_tool(:arrange)}>
        <Icon name={icons.move}/>"Arrange"
      </button>
      <button aria-pressed={gestures.tool == :fill} on.click={gestures.pick_tool(:fill)}>
        <Icon name={icons.users}/>"Choose pews"
      </button>
    </div>
    match gestures.tool {
      :arrange => {
        <button class="ghost" on.click={pieces.add_speaker()}>
          <Icon name={icons.plus}/>"Add speaker"
        </button>
        <button class="ghost" on.click={pieces.add_pew()}>
          <Icon name={icons.plus}/>"Add pew"
        </button>
      }
      :fill => <p class="muted">
        "Click a pew, or drag across several, to fill or empty them for {session.service.name}."
      </p>
    }
    <ClapButton/>
  </div>
}

view ClapButton() {
  <div class="row end">
    if playback.elapsed is some(elapsed) {
      <span class="stopwatch number muted">"{elapsed / millisecond} ms"</span>
    }
    <button
      data-tip="See its sound cross the hall, {playback.slowdown} times slower"
      disabled={session.scene.pews.is_empty()}
      on.click={playback.watch()}
    >
      <Icon name={icons.play}/>"Watch a clap"
    </button>
  </div>
}
