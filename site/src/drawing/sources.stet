// The pulpit, the loudspeakers and their beams.
import ../rules/channels { Channel }
import ../rules/hall { Pulpit, Speaker }
import ./shapes { arc, placement }

const beam_length = 900.0

pub view BeamFade() {
  <radialGradient id="beam" gradientUnits="userSpaceOnUse" cx="0" cy="0" r={beam_length}>
    <stop class="beam-color" offset="0" stop-opacity="0.38"/>
    <stop class="beam-color" offset="1" stop-opacity="0"/>
  </radialGradient>
}

pub view Beam(speaker: Speaker, is_faint: Bool) {
  <path
    class="beam"
    class.faint={is_faint}
    fill="url(#beam)"
    transform={placement(speaker.place)}
    d="{arc(speaker.spread, beam_length)} L 0 0 Z"
  />
}

pub view PulpitShape(pulpit: Pulpit, scale: F64) {
  <g class="pulpit" transform="{placement(pulpit.place)} scale({scale})">
    <path class="body" d="M -42 -62 H 16 L 48 -34 V 34 L 16 62 H -42 Z"/>
    <path class="cross" transform="rotate({-pulpit.place.angle})" d="M 0 -30 V 32 M -20 -10 H 20"/>
  </g>
}

pub view SpeakerShape(channel: Channel, scale: F64) {
  live place = channel.speaker.place

  <g
    class="speaker"
    class.off={channel.setting is none}
    transform="{placement(@place)} scale({scale})"
  >
    <path class="body" d="M -34 -30 H 14 L 50 -50 V 50 L 14 30 H -34 Z"/>
    <text class="digit" transform="rotate({-@place.angle})">"{channel.number}"</text>
  </g>
}
