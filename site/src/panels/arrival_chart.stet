// A chart of when each source reaches one seat, and how loudly. Across the chart, positions are
// percentages, so that it fills any width without stretching its text. Down it, they're pixels.
import ../rules/hall { Point }
import ../rules/hearing { Hearing, Sound }
import ../rules/units { Level, Microseconds, decibel, millisecond }
import ../rules/wording { level_text, time_text }
import ./dot_layout { narrowest, spread_out }

// The levels take up `height`. Under that, down to the foot, there's a strip for a caption.
const height = 128.0
const foot = 144.0
const levels_shown: Level = 36 * decibel

// The chart runs from when the preacher speaks until `end`, and down from the level `ceiling`.
type Axes { end: Microseconds, tick: Microseconds, ceiling: Level }

fn axes_for(hearing: Hearing) -> Axes {
  latest = max(hearing.sounds.map(sound => sound.arrival.time).max() else 0, hearing.blend.deadline)
  loudest = hearing.sounds.map(sound => sound.arrival.level).max() else 0
  tick = (latest / 7).ceil_div(20 * millisecond) * 20 * millisecond
  Axes { end: (latest.ceil_div(tick) + 1) * tick, tick, ceiling: loudest + 9 * decibel }
}

fn Axes.x(self, time: Microseconds) -> F64 { 100.0 * F64(time) / F64(@end) }

// A sound that's fainter than the chart goes is drawn as low as a dot can be.
fn Axes.y(self, level: Level) -> F64 {
  min(height * F64(@ceiling - level) / F64(levels_shown), F64(dot_layout.bottom))
}

// Where a sound's stem ends, and where its number is.
type Mark { sound: Sound, tip: Point, dot: Point }

// The loudest have the first claim to their own places.
fn marks_for(hearing: Hearing, axes: Axes) -> List<Mark> {
  sounds = hearing.sounds.sorted_by(sound => -sound.arrival.level)
  pixels = F64(narrowest) / 100.0
  tips = sounds.map(sound => Point {
    x: axes.x(sound.arrival.time) * pixels,
    y: axes.y(sound.arrival.level),
  })

  dots = spread_out(tips)
  List.filled_by(sounds.size, i => Mark {
    sound: sounds[i],
    tip: Point { ..tips[i], x: tips[i].x / pixels },
    dot: Point { ..dots[i], x: dots[i].x / pixels },
  })
}

pub view ArrivalChart(hearing: Hearing) {
  live axes = axes_for(hearing)
  live marks = marks_for(hearing, @axes)

  <svg height={foot + 18.0} role="img" aria-label="When each source arrives, and how loudly">
    <Zones hearing={hearing} axes={@axes}/>
    <Scales axes={@axes}/>
    for mark in @marks key mark.sound.number { <Stem mark={mark}/> }
    <Captions hearing={hearing} axes={@axes}/>
    for mark in @marks key mark.sound.number { <Dot mark={mark}/> }
  </svg>
}

view Zones(hearing: Hearing, axes: Axes) {
  live first = axes.x(hearing.blend.first)
  live deadline = axes.x(hearing.blend.deadline)
  live floor = axes.y(hearing.blend.floor)

  <rect class="zone faint" y={@floor} width="100%" height={foot - @floor}/>
  <rect class="zone blends" x="{@first}%" width="{@deadline - @first}%" height={@floor}/>
  <rect class="zone echoes" x="{@deadline}%" width="{100.0 - @deadline}%" height={@floor}/>
}

view Scales(axes: Axes) {
  live ten = 10 * decibel

  <line class="axis" y1={foot} x2="100%" y2={foot}/>
  for step in 0..=axes.end / axes.tick {
    time = step * axes.tick
    <text class="time" class.last={time == axes.end} x="{axes.x(time)}%" y={foot + 15.0}>
      "{time / millisecond}" if time == axes.end { " ms" }
    </text>
  }
  for tens in (axes.ceiling - levels_shown + 3 * decibel).ceil_div(@ten)..axes.ceiling.ceil_div(
    @ten
  ) {
    <text class="level" x="-6" y={axes.y(tens * @ten) + 4.0}>"{tens * 10} dB"</text>
  }
}

// Drawn over the stems. "One voice" is over its zone, unless that would put it on "Echo".
view Captions(hearing: Hearing, axes: Axes) {
  live middle = (axes.x(hearing.blend.first) + axes.x(hearing.blend.deadline)) / 2.0

  <text class="caption blends" y="13" style.translate="clamp(32px, {@middle}%, 100% - 72px)">
    "One voice"
  </text>
  <text class="caption echoes" x="100%" dx="-6" y="13">"Echo"</text>
  <text class="caption faint" x="6" y={foot - 4.0}>"Too faint to notice"</text>
}

// It ends at the sound's own time and level. A thin line leads on to a dot that had to move.
view Stem(mark: Mark) {
  <g class="stem" data-heard={mark.sound.role}>
    if mark.dot != mark.tip {
      <line x1="{mark.tip.x}%" y1={mark.tip.y} x2="{mark.dot.x}%" y2={mark.dot.y}/>
    }
    <g class="glides" style.translate="{mark.tip.x}%">
      <path d="M 0 {foot} V {mark.tip.y}"/>
      <circle cy={mark.tip.y} r="2.5"/>
    </g>
  </g>
}

view Dot(mark: Mark) {
  live sound = mark.sound

  <g
    class="dot glides"
    data-heard={@sound.role}
    data-tip="{@sound.name}: {time_text(@sound.arrival.time)}, {level_text(@sound.arrival.level)}"
    style.translate="{mark.dot.x}%"
  >
    <circle cy={mark.dot.y} r="8.5"/>
    <text y={mark.dot.y + 4.0}>
      if @sound.number == 0 { "P" } else { "{@sound.number}" }
    </text>
  </g>
}
