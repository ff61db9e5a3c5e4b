// Nudges one delay or level at a time, and keeps each move that helps.
part of search

// The search takes large strides first, and then finer ones. These are in milliseconds for a delay,
// and in half decibels for a trim.
const strides = [16, 8, 4, 2, 1]
const rounds_per_stride = 4

// `faults` counts the seats that echo, and those that are too quiet or too loud, so that silence
// doesn't pass for a cure. A seat that has both faults counts twice, so that a move is credited for
// curing either, though the seat stays marked. `strain` breaks ties, and leads the search toward
// the next cure.
type Trial { settings: List<Setting>, faults: Int, strain: Int }

type Goal = any_gain | fewer_faults

fn Trial.beats(self, other: Trial, goal: Goal) -> Bool {
  @faults < other.faults
    or (goal == :any_gain and @faults == other.faults and @strain < other.strain)
}

// The best that small moves from `start` lead to.
fn search_near(scene: Scene, listeners: [Listener], start: [Setting]) -> (Problem, Trial) {
  require start.size == scene.speakers.size

  aligned = List.filled_by(start.size, i => settable(scene, i, start[i]))
  problem = Problem { scene, listeners, aligned }
  var best = problem.trial(aligned)
  problem.improve(edit best, pairs(scene), :any_gain)
  problem.improve(edit best, outputs(scene.speakers), :fewer_faults)
  (problem, best)
}

// Moves one group of speakers at a time, and keeps each move that helps.
fn Problem.improve(self, edit best: Trial, groups: [List<Int>], goal: Goal) {
  proved require suits_equipment(@scene, best.settings)
  claim suits_equipment(@scene, best.settings)

  for stride in strides {
    for _ in 0..rounds_per_stride {
      if goal == :fewer_faults and best.faults == 0 { return }
      if not @try_moves(edit best, groups, moves(@scene, stride), goal) { break }
    }
  }
}

// Returns whether any of the moves was kept.
fn Problem.try_moves(
  self,
  edit best: Trial,
  groups: [List<Int>],
  changes: [Setting],
  goal: Goal,
) -> Bool {
  proved require suits_equipment(@scene, best.settings)
  claim suits_equipment(@scene, best.settings)

  var has_improved = false
  for group in groups {
    for change in changes {
      settings = moved(@scene, best.settings, group, change)
      if settings == best.settings { continue }

      trial = @trial(settings)
      if trial.beats(best, goal) { (best, has_improved) = (trial, true) }
    }
  }

  has_improved
}

// A move is never smaller than the desk's own step, or it would be rounded away.
fn moves(scene: Scene, stride: Int) -> List<Setting> {
  delay: Microseconds = max(stride * millisecond, scene.desk.delay_step)
  trim: Level = max(stride * decibel / 2, scene.desk.level_step)
  [Setting { delay }, Setting { delay: -delay }, Setting { trim }, Setting { trim: -trim }]
}

fn moved(scene: Scene, settings: [Setting], group: [Int], change: Setting) -> List<Setting> {
  proved require suits_equipment(scene, settings)
  claim suits_equipment(scene, result)

  var next: List<Setting> = settings
  for i in group {
    wanted = Setting { delay: next[i].delay + change.delay, trim: next[i].trim + change.trim }
    next[i] = settable(scene, i, wanted)
  }

  next
}

fn Problem.trial(self, take settings: List<Setting>) -> Trial {
  claim result.settings == settings

  var faults = 0, strain = @drift(settings) * @listeners.size
  for listener in @listeners {
    arrivals = listener.arrivals(settings)
    severity = echo_severity(@scene.rule.blend(arrivals), arrivals)
    level = combined_level(arrivals)
    if severity > 0 { faults += 1 }
    if @scene.verdict_on_level(level) != :clear { faults += 1 }

    miss = level - @scene.target
    strain += miss * miss + 100 * severity
  }

  Trial { settings, faults, strain }
}

// How far the settings have strayed from the textbook's. It keeps the search from a large change
// for a small gain, such as silencing one speaker to let its neighbor do the work.
fn Problem.drift(self, settings: [Setting]) -> Int {
  var total = 0
  for i, setting in settings { total += setting.distance_to(@aligned[i]) }

  total
}

// How much would have to change to cure a seat's echoes, where a millisecond counts as a decibel.
// It's 0 just when there are none.
fn echo_severity(blend: Blend, arrivals: [Arrival]) -> Int {
  arrivals.sum(sound => {
    if blend.role_of(sound) != :echo { return 0 }
    1 + min(sound.level - blend.floor, (sound.time - blend.deadline) / 100)
  })
}
