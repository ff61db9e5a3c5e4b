// Plays a clap, on the plan in slow motion or aloud as one seat hears it.
import browser
import widgets/toasts
import ../rules/clap { Tap, last_arrival, taps }
import ../rules/hall { whole }
import ../rules/hearing { Hearing }
import ../rules/units { Microseconds, millisecond }
import ./session

pub const slowdown = 40

// The time in the hall since the clap, while one is being watched.
pub var elapsed: Microseconds? = none

pub action watch() {
  restart if running

  end = last_arrival(session.scene, session.settings) + 10 * millisecond
  start = await Window.next_frame()
  var now = 0
  while now < end {
    @elapsed = now
    now = whole(((await Window.next_frame()) - start) * F64(millisecond)) / slowdown
  }

  @elapsed = none
}

// A browser allows sound only after a click, so this is made for the first clap.
var audio: AudioContext? = none

// It's played three times, since an echo is easier to notice when it comes again.
pub action listen(hearing: Hearing) {
  skip if running

  if @audio is none and window.supports("AudioContext") { @audio = AudioContext() }
  context = @audio else return toasts.show("This browser can't play sound.", kind: :error)
  start = context.current_time + 0.05
  for beat in 0..3 {
    for tap in taps(hearing) { knock(context, start + 0.6 * F64(beat) + tap.seconds, tap) }
  }

  await sleep(1800ms)
}

// A short falling note, which dies away before an echo of it would arrive.
fn knock(context: AudioContext, time: F64, tap: Tap) {
  tone = OscillatorNode(context, type: :triangle)
  tone.frequency.set_value_at_time(1800, time)
  tone.frequency.exponential_ramp_to_value_at_time(400, time + 0.03)

  envelope = GainNode(context, gain: 0)
  envelope.gain.set_value_at_time(tap.gain, time)
  envelope.gain.exponential_ramp_to_value_at_time(tap.gain / 1000.0, time + 0.06)

  side = StereoPannerNode(context, pan: 0.8 * tap.pan)
  tone.connect(envelope)
  envelope.connect(side)
  side.connect(context.destination)
  tone.start(time)
  tone.stop(time + 0.06)
}
