// A chart of when each source reaches one seat, and how loudly. Across the chart, positions are
// percentages, so that it fills any width without stretching its text. Down it, they're pixels.
import ../rules/hearing { Hearing, Sound }
import ../rules/units { Level, Microseconds, decibel, millisecond }
import ../rules/wording { level_text, time_text }

const height = 128.0
const levels_shown: Level = 36 * decibel

// The chart runs from when the preacher speaks until `end`, and down from the level `ceiling`.
type Axes { end: Microseconds, tick: Microseconds, ceiling: Level }

fn axes_for(hearing: Hearing) -> Axes {
  latest = max(hearing.sounds.map(sound => sound.arrival.time).max() else 0, hearing.blend.deadline)
  loudest = hearing.sounds.map(sound => sound.arrival.level).max() else 0
  tick = (latest / 7).ceil_div(20 * millisecond) * 20 * millisecond
  Axes { end: (latest.ceil_div(tick) + 1) * tick, tick, ceiling: loudest + 9 * decibel }
}

fn Axes.x(self, time: Microseconds) -> F64 { 100.0 * F64(time) / F64(@end) }

// A sound that's fainter than the chart goes is drawn at its foot.
fn Axes.y(self, level: Level) -> F64 {
  height * min(F64(@ceiling - level) / F64(levels_shown), 0.93)
}

pub view ArrivalChart(hearing: Hearing) {
  live axes = axes_for(hearing)

  <svg height={height + 18.0} role="img" aria-label="When each source arrives, and how loudly">
    <Zones hearing={hearing} axes={@axes}/>
    <Scales axes={@axes}/>
    // The tallest go first, so that no stem is drawn through a shorter one's label.
    for sound in hearing.sounds.sorted_by(sound => -sound.arrival.level) {
      <Stem sound={sound} axes={@axes}/>
    }
  </svg>
}

view Zones(hearing: Hearing, axes: Axes) {
  live first = axes.x(hearing.blend.first)
  live deadline = axes.x(hearing.blend.deadline)
  live floor = axes.y(hearing.blend.floor)

  <rect class="zone faint" y={@floor} width="100%" height={height - @floor}/>
  <rect class="zone blends" x="{@first}%" width="{@deadline - @first}%" height={@floor}/>
  <rect class="zone echoes" x="{@deadline}%" width="{100.0 - @deadline}%" height={@floor}/>
  <text class="caption blends" x="{(@first + @deadline) / 2.0}%" y="13">"One voice"</text>
  <text class="caption echoes" x="100%" dx="-6" y="13">"Echo"</text>
  <text class="caption faint" x="6" y={height - 6.0}>"Too faint to notice"</text>
}

view Scales(axes: Axes) {
  live ten = 10 * decibel

  <line class="axis" y1={height} x2="100%" y2={height}/>
  for step in 0..=axes.end / axes.tick {
    time = step * axes.tick
    <text class="time" x="{axes.x(time)}%" y={height + 15.0}>
      "{time / millisecond}" if time == axes.end { " ms" }
    </text>
  }
  for tens in (axes.ceiling - levels_shown + 3 * decibel).ceil_div(@ten)..axes.ceiling.ceil_div(
    @ten
  ) {
    <text class="level" x="-6" y={axes.y(tens * @ten) + 4.0}>"{tens * 10} dB"</text>
  }
}

view Stem(sound: Sound, axes: Axes) {
  live y = axes.y(sound.arrival.level)

  <g
    class="stem"
    data-heard={sound.role}
    data-tip="{sound.name}: {time_text(sound.arrival.time)}, {level_text(sound.arrival.level)}"
    style.translate="{axes.x(sound.arrival.time)}%"
  >
    <path d="M 0 {height} V {@y}"/>
    <circle cy={@y} r="8.5"/>
    <text y={@y + 4.0}>
      if sound.number == 0 { "P" } else { "{sound.number}" }
    </text>
  </g>
}
