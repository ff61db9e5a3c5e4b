// The buttons above the plan.
import icons { Icon }
import ../state/pieces

pub view Toolbar() {
  <div class="toolbar">
    <button on.click={pieces.add_speaker()}><Icon name={icons.plus}/>"Add speaker"</button>
    <button on.click={pieces.add_pew()}><Icon name={icons.plus}/>"Add pew"</button>
  </div>
}
