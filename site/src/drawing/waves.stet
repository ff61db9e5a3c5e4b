// The wavefronts of a clap that's being watched.
import ../rules/clap { wavefronts }
import ../state/playback
import ../state/session
import ./shapes { arc, placement }

pub view Waves(scale: F64) {
  elapsed = playback.elapsed else return

  for front in wavefronts(session.scene, session.settings, elapsed) {
    <g
      class="wave"
      class.voice={front.source == 0}
      transform={placement(front.place)}
      opacity={max(1.0 - front.radius / (4500.0 * scale), 0.3)}
    >
      <path class="glow" d={arc(front.spread, front.radius.round())} stroke-width={70.0 * scale}/>
      <path d={arc(front.spread, front.radius.round())} stroke-width={14.0 * scale}/>
    </g>
  }
}
