// The walls, the grid of meters, and the rulers.
import ../rules/hall { Room }
import ../rules/units { meter }
import ./shapes { symbol_scale }

pub view Walls(room: Room) {
  live scale = symbol_scale(room)
  live ruler_step = if @scale > 1.6 {
    10 * meter
  } else if @scale > 0.6 {
    5 * meter
  } else {
    2 * meter
  }

  <rect class="floor" width={room.depth} height={room.width} stroke-width={14.0 * @scale}/>
  <g class="ruler" font-size={34.0 * @scale} aria-hidden="true">
    for step in 0..=room.depth / @ruler_step {
      <text x={step * @ruler_step} y={-42.0 * @scale}>"{step * @ruler_step / meter} m"</text>
    }
    for step in 1..=room.width / @ruler_step {
      <text x={-48.0 * @scale} y={step * @ruler_step}>"{step * @ruler_step / meter}"</text>
    }
  </g>
}

// Gestures measure #floor to find where the pointer is, so a page can have only one Grid.
pub view Grid(room: Room) {
  <pattern id="meters" width={meter} height={meter} patternUnits="userSpaceOnUse">
    <path class="grid" d="M {meter} 0 V {meter} H 0"/>
  </pattern>
  <rect id="floor" fill="url(#meters)" width={room.depth} height={room.width}/>
}
