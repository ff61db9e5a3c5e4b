// Tries one output at every delay and level, with the others left as they are. Speakers that share
// an output pull it different ways, so its best setting can be far from where small moves lead.
import ./acoustics { combined_level }
import ./desk { Desk, Setting, highest_trim, lowest_trim }
import ./echo { Arrival, EchoRule }
import ./scene { Listener, Scene }
import ./units { Level, Microseconds, decibel, millisecond }

// A desk with finer steps than these is swept several steps at a time.
const finest_delay: Microseconds = millisecond / 2
const finest_trim: Level = decibel / 2

pub data Swept { setting: Setting, marked: Int }

// The setting for the speakers at the positions in `output` that marks the fewest seats. Of
// several, it's the closest to `preferred`.
pub fn sweep(
  scene: Scene,
  listeners: [Listener],
  settings: [Setting],
  output: [Int],
  preferred: Setting,
) -> Swept {
  stride = finest_delay.ceil_div(scene.desk.delay_step) * scene.desk.delay_step
  can_delay = output.all(i => scene.can_delay(scene.speakers[i]))
  longest = if can_delay { scene.desk.longest_delay } else { 0 }
  (trims, last_step) = (trims_to_try(scene.desk), longest / stride)

  // At each trim, how many more seats are clear at each step of delay than at the one before.
  var gains = List.filled(trims.size, List.filled(last_step + 2, 0))
  for listener in listeners {
    seat = split(listener, settings, output)
    first_audible = trims.partition_point(it => scene.verdict_on_level(seat.level_at(it)) == :quiet)
    first_loud = trims.partition_point(it => scene.verdict_on_level(seat.level_at(it)) != :loud)
    for i in first_audible..first_loud {
      delays = seat.delays_without_echo(trims[i], scene.rule) else continue
      from = max(delays.first, 0).ceil_div(stride)
      to = min(delays.last, longest).floor_div(stride)
      if from > to { continue }

      gains[i][from] += 1
      gains[i][to + 1] -= 1
    }
  }

  var best = Swept { setting: preferred, marked: listeners.size + 1 }
  for i, trim in trims {
    var marked = listeners.size
    for step in 0..=last_step {
      marked -= gains[i][step]
      if marked > best.marked { continue }

      setting = Setting { delay: step * stride, trim }
      is_closer = setting.distance_to(preferred) < best.setting.distance_to(preferred)
      if marked < best.marked or is_closer { best = Swept { setting, marked } }
    }
  }

  best
}

fn trims_to_try(desk: Desk) -> List<Level> {
  stride = finest_trim.ceil_div(desk.level_step) * desk.level_step
  (lowest, highest) = (lowest_trim / stride, highest_trim / stride)
  List.filled_by(highest - lowest + 1, i => (lowest + i) * stride)
}

// What one seat hears from the output, with no delay or trim, and from all the other sources. Each
// list has its loudest sound first.
type Split { own: List<Arrival>, rest: List<Arrival> }

fn split(listener: Listener, settings: [Setting], output: [Int]) -> Split {
  var rest = List<Arrival>()
  for source, sound in listener.arrivals(settings) {
    if not output.has(source - 1) { rest.push(sound) }
  }

  Split {
    own: output.map(i => listener.speakers[i]).sorted_by(sound => -sound.level),
    rest: rest.sorted_by(sound => -sound.level),
  }
}

fn Split.level_at(self, trim: Level) -> Level {
  combined_level(@rest + @own.map(sound => Arrival { ..sound, level: sound.level + trim }))
}

type Span { first: Microseconds, last: Microseconds }

// A delay changes no level, so the same sounds are loud enough at every delay. They only have to
// come within the gap of each other.
fn Split.delays_without_echo(self, trim: Level, rule: EchoRule) -> Span? {
  floor = max(@own[0].level + trim, @rest[0].level) - rule.margin
  (own, rest) = (span_above(@own, floor - trim), span_above(@rest, floor))
  if own.last - own.first > rule.gap or rest.last - rest.first > rule.gap { return none }

  Span { first: rest.last - rule.gap - own.first, last: rest.first + rule.gap - own.last }
}

const far_off: Microseconds = 100_000 * millisecond

// When the sounds that reach this level come. If none does, it ends long before it begins, and so
// rules out no delay.
fn span_above(loudest_first: [Arrival], floor: Level) -> Span {
  var first = far_off, last = -far_off
  for sound in loudest_first {
    if sound.level < floor { break }
    (first, last) = (min(first, sound.time), max(last, sound.time))
  }

  Span { first, last }
}
