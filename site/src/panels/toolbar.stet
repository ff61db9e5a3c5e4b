// The buttons above the plan.
import icons { Icon }
import ../state/gestures
import ../state/pieces
import ../state/session

pub view Toolbar() {
  <div class="toolbar">
    <div class="segmented" role="group" aria-label="Tool">
      <button aria-pressed={gestures.tool == :arrange} on.click={gestures.pick_tool(:arrange)}>
        <Icon name={icons.move}/>"Arrange"
      </button>
      <button aria-pressed={gestures.tool == :fill} on.click={gestures.pick_tool(:fill)}>
        <Icon name={icons.users}/>"Choose pews"
      </button>
    </div>
    match gestures.tool {
      :arrange => {
        <button class="ghost" on.click={pieces.add_speaker()}>
          <Icon name={icons.plus}/>"Add speaker"
        </button>
        <button class="ghost" on.click={pieces.add_pew()}>
          <Icon name={icons.plus}/>"Add pew"
        </button>
      }
      :fill => <p class="muted">
        "Click a pew, or drag across several, to fill or empty them for {session.service.name}."
      </p>
    }
  </div>
}
