// Rings the other speakers on the selected one's output, and joins them to it.
import ../rules/hall { Speaker }
import ../rules/wiring { share_output }

pub view Cables(selected: Speaker, speakers: [Speaker], scale: F64) {
  <g class="cables" stroke-width={14.0 * scale} stroke-dasharray="0 {32.0 * scale}">
    for other in speakers {
      if other.id != selected.id and share_output(other, selected) {
        <g role="img" aria-label="{other.name} is on the same output">
          <line x1={selected.place.x} y1={selected.place.y} x2={other.place.x} y2={other.place.y}/>
          <circle cx={other.place.x} cy={other.place.y} r={92.0 * scale}/>
        </g>
      }
    }
  </g>
}
