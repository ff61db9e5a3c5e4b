// Rings the seat that's being looked at, and joins it to each source that's noticed there.
import ../rules/hearing { Hearing }

pub view Rays(hearing: Hearing, scale: F64) {
  live seat = hearing.point()

  <g class="rays" stroke-width={6.0 * scale}>
    for sound in hearing.sounds {
      if sound.role != :drowned {
        <line
          data-heard={sound.role}
          x1={sound.from.x}
          y1={sound.from.y}
          x2={@seat.x}
          y2={@seat.y}
        />
      }
    }
    <circle cx={@seat.x} cy={@seat.y} r={26.0 + 10.0 * scale} stroke-width={10.0 * scale}/>
  </g>
}
