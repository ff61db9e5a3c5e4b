// What the church's equipment can be set to.
import json { Json }
import ./units { Level, Microseconds, decibel, decimal_text, millisecond, reads_as }

pub type DelayStep = Int where 10 <= it <= 20 * millisecond
pub type LongestDelay = Int where 0 <= it <= 1000 * millisecond
pub type LevelStep = Int where 1 <= it <= 3 * decibel

pub const lowest_trim: Level = -40 * decibel
pub const highest_trim: Level = 10 * decibel

pub data Desk is Json {
  delay_step: DelayStep = 500,
  longest_delay: LongestDelay = 200 * millisecond,
  level_step: LevelStep = 5,
}

// One speaker's channel. `trim` is how far its fader is from 0 dB.
pub data Setting { delay: Microseconds = 0, trim: Level = 0 }

// How far apart two settings are, where two milliseconds count as a decibel.
pub fn Setting.distance_to(self, other: Setting) -> Int {
  (@delay - other.delay).abs() / 100 + 2 * (@trim - other.trim).abs()
}

pub fn without_delays(settings: [Setting]) -> List<Setting> {
  claim result.size == settings.size
  claim every i, setting in result { setting.delay == 0 and setting.trim == settings[i].trim }

  settings.map(setting => Setting { ..setting, delay: 0 })
}

pub spec fn can_be_set(desk: Desk, setting: Setting) -> Bool {
  0 <= setting.delay <= desk.longest_delay
    and setting.delay % desk.delay_step == 0
    and lowest_trim <= setting.trim <= highest_trim
    and setting.trim.abs() % desk.level_step == 0
}

// The setting on this desk that's closest to the one that's wanted.
pub fn Desk.nearest(self, wanted: Setting) -> Setting {
  claim can_be_set(self, result)
  claim if can_be_set(self, wanted) { result == wanted }
  claim if 0 <= wanted.delay <= @longest_delay { (result.delay - wanted.delay).abs() < @delay_step }

  trim = if wanted.trim < 0 {
    -nearest_step(-wanted.trim, @level_step, -lowest_trim)
  } else {
    nearest_step(wanted.trim, @level_step, highest_trim)
  }

  Setting { delay: nearest_step(wanted.delay, @delay_step, @longest_delay), trim }
}

// No delay, and the lowest level that the desk's steps allow.
pub fn Desk.right_down(self) -> Setting {
  claim can_be_set(self, result)
  claim result.delay == 0 and result.trim - @level_step < -40 * decibel

  @nearest(Setting { trim: lowest_trim })
}

// The multiple of `step` from 0 to `limit` that's closest to `wanted`. The limit needn't be a
// multiple itself.
fn nearest_step(wanted: Int, step: Int, limit: Int) -> Int {
  require step > 0 and limit >= 0
  claim 0 <= result <= limit and result % step == 0
  claim if 0 <= wanted <= limit and wanted % step == 0 { result == wanted }
  claim if 0 <= wanted <= limit { (result - wanted).abs() < step }

  within = wanted.clamp(0, limit)
  below = within / step * step
  above = below + step
  if above <= limit and above - within <= within - below { above } else { below }
}

pub spec fn reads_as_delay(text: [u8], delay: Microseconds) -> Bool {
  text.strip_suffix(" ms") is some(number) and reads_as(number, delay, 3)
}

pub spec fn reads_as_trim(text: [u8], trim: Level) -> Bool {
  number = text.strip_suffix(" dB") else return false
  if trim > 0 {
    return number.strip_prefix("+") is some(boost) and reads_as(boost, trim, 1)
  }

  if trim < 0 {
    return number.strip_prefix("−") is some(cut) and reads_as(cut, -trim, 1)
  }

  reads_as(number, 0, 1)
}

pub proof fn a_level_has_one_reading(text: [u8], a: Level, b: Level) {
  about reads_as_trim(text, a), reads_as_trim(text, b)
  claim if reads_as_trim(text, a) and reads_as_trim(text, b) { a == b }
}

// A delay in milliseconds, with as many places as the desk's step has.
pub fn Desk.delay_text(self, delay: Microseconds) -> Text {
  claim if delay >= 0 { reads_as_delay(result.bytes, delay) }

  places = [1000, 100, 10].count(unit => @delay_step % unit != 0)
  "{decimal_text(delay, 3, least: places)} ms"
}

pub fn trim_text(trim: Level) -> Text {
  claim reads_as_trim(result.bytes, trim)

  sign = if trim > 0 { "+" } else if trim < 0 { "−" } else { "" }
  "{sign}{decimal_text(trim.abs(), 1, least: 1)} dB"
}
