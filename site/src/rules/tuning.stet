// Proposes a setting for each speaker of a scene. The search is a heuristic, so it only ever
// suggests, and each setting that it tries has first been made one that the equipment has.
import ./acoustics { combined_level }
import ./alignment { align_outputs, overshoot }
import ./desk { Setting, can_be_set }
import ./echo { Arrival, Blend }
import ./scene { Listener, Scene }
import ./shortage { Shortage, shortage_of }
import ./survey { survey }
import ./sweep { sweep }
import ./units { Level, Microseconds, decibel, millisecond }
import ./wiring { first_on_output, has_sharing, outputs, share_output }

// The search takes large strides first, and then finer ones. These are in milliseconds for a delay,
// and in half decibels for a trim.
const strides = [16, 8, 4, 2, 1]
const rounds_per_stride = 4

pub spec fn suits_equipment(scene: Scene, settings: [Setting]) -> Bool {
  settings.size == scene.speakers.size and every i, setting in settings {
    can_be_set(scene.desk, setting) and (scene.speakers[i].has_delay or setting.delay == 0)
  }
}

// Speakers that share an output have the same delay and level.
pub spec fn suits_wiring(scene: Scene, settings: [Setting]) -> Bool {
  settings.size == scene.speakers.size and every i, a in scene.speakers {
    every j, b in scene.speakers { not share_output(a, b) or settings[i] == settings[j] }
  }
}

// The rules below count the marks that the page would draw for these settings.
spec fn marked_count(scene: Scene, settings: [Setting]) -> Int {
  survey(scene, settings).marked_count()
}

pub spec fn adds_no_echo(scene: Scene, settings: [Setting]) -> Bool {
  survey(scene, settings).count(:echo) <= survey(scene, without_delays(settings)).count(:echo)
}

// README.md's rule for outputs that face nobody. It makes its own comparisons, so that a slip in
// one of `tune`'s helpers can't change the rule too.
pub spec fn follows_idle_rule(scene: Scene, settings: [Setting]) -> Bool {
  (balanced, lowered) = (balance(scene), turn_down(scene))
  allowed = marked_count(scene, balanced)
  all_face_someone = every speaker in scene.speakers { not scene.is_idle(speaker) }
  if all_face_someone or marked_count(scene, lowered) > allowed { return settings == balanced }
  if adds_no_echo(scene, lowered) { return settings == lowered }

  undelayed = without_delays(lowered)
  settings == if marked_count(scene, undelayed) > allowed { balanced } else { undelayed }
}

// README.md's rule for outputs that are short of delay. Where there are none, or turning them down
// marks no fewer seats, the rule above has the last word.
pub spec fn follows_shortage_rule(scene: Scene, settings: [Setting]) -> Bool {
  usual = tune_by_aim(scene)
  is_usual = settings == usual and follows_idle_rule(scene, usual)
  if marked_count(scene, usual) == 0 { return is_usual }

  shortage = shortage_of(scene)
  if every speaker in scene.speakers { not shortage.affects(speaker) } { return is_usual }

  lowered = turn_down_short(scene, shortage)
  checked = if adds_no_echo(scene, lowered) { lowered } else { without_delays(lowered) }
  if marked_count(scene, checked) < marked_count(scene, usual) {
    settings == checked
  } else {
    is_usual
  }
}

// Turning speakers down never costs a seat, and one is only ever left playing to nobody for the
// sake of some seat.
pub spec fn puts_seats_first(scene: Scene, settings: [Setting]) -> Bool {
  (marked, lowered) = (marked_count(scene, settings), turn_down(scene))
  marked <= marked_count(scene, balance(scene))
    and (is_turned_down(scene, settings)
      or marked < marked_count(scene, lowered)
      or marked < marked_count(scene, drop_harmful_delays(scene, lowered)))
}

// Gives the settings in the order of the scene's speakers.
pub fn tune(scene: Scene) -> List<Setting> {
  claim suits_equipment(scene, result)
  claim suits_wiring(scene, result)
  claim adds_no_echo(scene, result)
  claim follows_shortage_rule(scene, result)
  claim puts_seats_first(scene, result)

  usual = tune_by_aim(scene)
  if survey(scene, usual).marked_count() == 0 { return usual }

  shortage = shortage_of(scene)
  if not scene.speakers.any(speaker => shortage.affects(speaker)) { return usual }

  checked = drop_harmful_delays(scene, turn_down_short(scene, shortage))
  if marks_more(scene, usual, checked) { checked } else { usual }
}

// Turns the outputs that are short of delay right down, and sets the others as if those were off.
// The search doesn't find this, since each step on the way leaves more seats marked.
fn turn_down_short(scene: Scene, shortage: Shortage) -> List<Setting> {
  claim suits_equipment(scene, result) and suits_wiring(scene, result)
  claim every i, speaker in scene.speakers {
    result[i]
      == if shortage.affects(speaker) {
        scene.desk.right_down()
      } else {
        tune_by_aim(shortage.rest_of(scene))[shortage.index_in_rest(scene, i)]
      }
  }

  others = tune_by_aim(shortage.rest_of(scene))
  List.filled_by(scene.speakers.size, i => {
    if shortage.affects(scene.speakers[i]) { return scene.desk.right_down() }
    others[shortage.index_in_rest(scene, i)]
  })
}

// The settings in which outputs are turned down only for facing nobody.
fn tune_by_aim(scene: Scene) -> List<Setting> {
  claim suits_equipment(scene, result)
  claim suits_wiring(scene, result)
  claim adds_no_echo(scene, result)
  claim follows_idle_rule(scene, result)
  claim puts_seats_first(scene, result)

  balanced = balance(scene)
  if not has_idle_speaker(scene) { return balanced }

  lowered = turn_down(scene)
  if marks_more(scene, lowered, balanced) { return balanced }

  // A strong speaker can be heard even when it's right down, and the others' delays were chosen
  // without it.
  checked = drop_harmful_delays(scene, lowered)
  if marks_more(scene, checked, balanced) { balanced } else { checked }
}

fn has_idle_speaker(scene: Scene) -> Bool { scene.speakers.any(speaker => scene.is_idle(speaker)) }

// The best settings that the search finds with every speaker in play, wherever it points.
fn balance(scene: Scene) -> List<Setting> {
  claim suits_equipment(scene, result) and adds_no_echo(scene, result)
  claim suits_wiring(scene, result)

  drop_harmful_delays(scene, search(scene))
}

// Turns the outputs that face nobody right down, and sets the others as if those were off.
fn turn_down(scene: Scene) -> List<Setting> {
  claim suits_equipment(scene, result) and is_turned_down(scene, result)
  claim suits_wiring(scene, result)
  claim every i, speaker in scene.speakers {
    scene.is_idle(speaker) or result[i] == balance(scene.facing_only())[scene.facing_index(i)]
  }

  others = balance(scene.facing_only())
  List.filled_by(scene.speakers.size, i => {
    if scene.is_idle(scene.speakers[i]) { return scene.desk.right_down() }
    others[scene.facing_index(i)]
  })
}

// Whether every output that faces nobody is right down.
pub fn is_turned_down(scene: Scene, settings: [Setting]) -> Bool {
  require settings.size == scene.speakers.size
  claim result == every i, speaker in scene.speakers {
    not scene.is_idle(speaker) or settings[i] == scene.desk.right_down()
  }

  for i, speaker in scene.speakers {
    if scene.is_idle(speaker) and settings[i] != scene.desk.right_down() { return false }
  }

  true
}

fn drop_harmful_delays(scene: Scene, take settings: List<Setting>) -> List<Setting> {
  claim adds_no_echo(scene, result)
  claim result
    == if adds_no_echo(scene, old settings) { old settings } else { without_delays(old settings) }

  if delays_do_no_harm(scene, settings) { settings } else { without_delays(settings) }
}

fn delays_do_no_harm(scene: Scene, settings: [Setting]) -> Bool {
  echo_count(scene, settings) <= echo_count(scene, without_delays(settings))
}

pub fn without_delays(settings: [Setting]) -> List<Setting> {
  claim result.size == settings.size
  claim every i, setting in result { setting.delay == 0 and setting.trim == settings[i].trim }

  settings.map(setting => Setting { ..setting, delay: 0 })
}

fn echo_count(scene: Scene, settings: [Setting]) -> Int { survey(scene, settings).count(:echo) }

fn marks_more(scene: Scene, settings: [Setting], other: [Setting]) -> Bool {
  survey(scene, settings).marked_count() > survey(scene, other).marked_count()
}

fn search(scene: Scene) -> List<Setting> {
  claim suits_equipment(scene, result) and suits_wiring(scene, result)

  listeners = scene.listeners()
  textbook = align_outputs(scene, listeners)
  var (problem, best) = search_near(scene, listeners, textbook)

  // The desk can't hurry a speaker that's too late by itself, but it can make the others wait. That
  // takes them all moving at once, which small moves don't find.
  wait = overshoot(scene, textbook)
  if wait > 0 and best.faults > 0 {
    later = textbook.map(setting => Setting { ..setting, delay: setting.delay + wait })
    (waiting, found) = search_near(scene, listeners, later)
    if judged(scene, found.settings).marked < judged(scene, best.settings).marked {
      (problem, best) = (waiting, found)
    }
  }

  tied(
    scene,
    if has_sharing(scene.speakers) { problem.explore(best.settings) } else { best.settings },
  )
}

// The best that small moves from `start` lead to.
fn search_near(scene: Scene, listeners: [Listener], start: [Setting]) -> (Problem, Trial) {
  require start.size == scene.speakers.size

  aligned = List.filled_by(start.size, i => settable(scene, i, start[i]))
  problem = Problem { scene, listeners, aligned }
  var best = problem.trial(aligned)
  problem.improve(edit best, pairs(scene), :any_gain)
  problem.improve(edit best, outputs(scene.speakers), :fewer_faults)
  (problem, best)
}

// Gives each speaker the setting of the first on its output. The search only ever moves a whole
// output, so this changes nothing, but the rule then holds whatever the search does.
fn tied(scene: Scene, settings: [Setting]) -> List<Setting> {
  require settings.size == scene.speakers.size
  claim suits_equipment(scene, result) and suits_wiring(scene, result)

  List.filled_by(
    settings.size,
    i => settable(scene, i, settings[first_on_output(scene.speakers, i)]),
  )
}

fn settable(scene: Scene, speaker: Size, wanted: Setting) -> Setting {
  delay = if scene.can_delay(scene.speakers[speaker]) { wanted.delay } else { 0 }
  scene.desk.nearest(Setting { ..wanted, delay })
}

// Groups the speakers that are equally far from the pulpit, as a left and a right one are. They're
// tuned together first, so that a hall that's the same on both sides gets settings that are too.
// A speaker goes with the first on its output.
fn pairs(scene: Scene) -> List<List<Int>> {
  pulpit = scene.pulpit.place.point()
  distances = List.filled_by(scene.speakers.size, i => {
    scene.speakers[first_on_output(scene.speakers, i)].place.point().distance_to(pulpit)
  })

  var groups = List<List<Int>>()
  for i, distance in distances {
    match groups.find_where(group => distances[group[0]].is_near(distance, 30.0)) {
      some(found) => groups[found].push(i)
      none => groups.push([i])
    }
  }

  groups
}

type Problem { scene: Scene, listeners: List<Listener>, aligned: List<Setting> }

// `faults` counts the seats that echo, and those that are too quiet or too loud, so that silence
// doesn't pass for a cure. `strain` breaks ties, and leads the search toward the next cure.
type Trial { settings: List<Setting>, faults: Int, strain: Int }

type Goal = any_gain | fewer_faults

fn Trial.beats(self, other: Trial, goal: Goal) -> Bool {
  @faults < other.faults
    or (goal == :any_gain and @faults == other.faults and @strain < other.strain)
}

// Moves one group of speakers at a time, and keeps each move that helps.
fn Problem.improve(self, edit best: Trial, groups: [List<Int>], goal: Goal) {
  proved require suits_equipment(@scene, best.settings)
  claim suits_equipment(@scene, best.settings)

  for stride in strides {
    for _ in 0..rounds_per_stride {
      if goal == :fewer_faults and best.faults == 0 { return }
      if not @try_moves(edit best, groups, moves(@scene, stride), goal) { break }
    }
  }
}

// Returns whether any of the moves was kept.
fn Problem.try_moves(
  self,
  edit best: Trial,
  groups: [List<Int>],
  changes: [Setting],
  goal: Goal,
) -> Bool {
  proved require suits_equipment(@scene, best.settings)
  claim suits_equipment(@scene, best.settings)

  var has_improved = false
  for group in groups {
    for change in changes {
      settings = moved(@scene, best.settings, group, change)
      if settings == best.settings { continue }

      trial = @trial(settings)
      if trial.beats(best, goal) { (best, has_improved) = (trial, true) }
    }
  }

  has_improved
}

// A move is never smaller than the desk's own step, or it would be rounded away.
fn moves(scene: Scene, stride: Int) -> List<Setting> {
  delay: Microseconds = max(stride * millisecond, scene.desk.delay_step)
  trim: Level = max(stride * decibel / 2, scene.desk.level_step)
  [Setting { delay }, Setting { delay: -delay }, Setting { trim }, Setting { trim: -trim }]
}

fn moved(scene: Scene, settings: [Setting], group: [Int], change: Setting) -> List<Setting> {
  proved require suits_equipment(scene, settings)
  claim suits_equipment(scene, result)

  var next: List<Setting> = settings
  for i in group {
    wanted = Setting { delay: next[i].delay + change.delay, trim: next[i].trim + change.trim }
    next[i] = settable(scene, i, wanted)
  }

  next
}

fn Problem.trial(self, take settings: List<Setting>) -> Trial {
  claim result.settings == settings

  var faults = 0, strain = @drift(settings) * @listeners.size
  for listener in @listeners {
    arrivals = listener.arrivals(settings)
    severity = echo_severity(@scene.rule.blend(arrivals), arrivals)
    level = combined_level(arrivals)
    if severity > 0 { faults += 1 }
    if @scene.verdict_on_level(level) != :clear { faults += 1 }

    miss = level - @scene.target
    strain += miss * miss + 100 * severity
  }

  Trial { settings, faults, strain }
}

// How far the settings have strayed from the textbook's. It keeps the search from a large change
// for a small gain, such as silencing one speaker to let its neighbor do the work.
fn Problem.drift(self, settings: [Setting]) -> Int {
  var total = 0
  for i, setting in settings { total += setting.distance_to(@aligned[i]) }

  total
}

// How much would have to change to cure a seat's echoes, where a millisecond counts as a decibel.
// It's 0 just when there are none.
fn echo_severity(blend: Blend, arrivals: [Arrival]) -> Int {
  arrivals.sum(sound => {
    if blend.role_of(sound) != :echo { return 0 }
    1 + min(sound.level - blend.floor, (sound.time - blend.deadline) / 100)
  })
}

// The cure for a shared output often needs two to change at once, such as one up and another down.
// So the search starts afresh for each output, with these added to its trim and to the others'. The
// gentlest come first, since a tie keeps what was found earlier.
const fresh_starts: List<(Level, Level)> = [
  (4 * decibel, -6 * decibel),
  (-6 * decibel, 0),
  (0, -50 * decibel),
]

// A sweep takes longer the more seats there are, so a search gets this many divided by its seats.
const seats_to_sweep = 50_000

type Found { settings: List<Setting>, marked: Int }

// Looks far and wide for settings that mark fewer seats than `start`. As in the small moves, a left
// and a right output go together first.
fn Problem.explore(self, start: [Setting]) -> List<Setting> {
  (paired, single) = (pairs(@scene), outputs(@scene.speakers))
  var best = judged(@scene, start), sweeps_left = seats_to_sweep / max(@listeners.size, 1)
  if paired != single { @sweep_from_all_starts(edit best, paired, edit sweeps_left) }
  @sweep_from_all_starts(edit best, single, edit sweeps_left)
  best.settings
}

fn Problem.sweep_from_all_starts(
  self,
  edit best: Found,
  groups: [List<Int>],
  edit sweeps_left: Int,
) {
  @descend(edit best, groups, edit sweeps_left)
  for (own, others) in fresh_starts {
    for k, group in groups {
      if best.marked == 0 or sweeps_left == 0 { return }

      var found = judged(@scene, List.filled_by(@aligned.size, i => {
        trim = @aligned[i].trim + if group.has(i) { own } else { others }
        settable(@scene, i, Setting { ..@aligned[i], trim })
      }))

      // The group that stands out is swept last, or it would go straight back.
      @descend(edit found, groups[k + 1..] + groups[..k + 1], edit sweeps_left)
      if found.marked < best.marked { best = found }
    }
  }
}

// Gives each group in turn its best setting, until none can be bettered.
fn Problem.descend(self, edit best: Found, groups: [List<Int>], edit sweeps_left: Int) {
  var turn = 0, settled = 0
  while settled < groups.size and best.marked > 0 and sweeps_left > 0 {
    group = groups[turn % groups.size]
    swept = sweep(@scene, @listeners, best.settings, group, @aligned[group[0]])
    (turn, settled, sweeps_left) = (turn + 1, settled + 1, sweeps_left - 1)
    if swept.marked >= best.marked { continue }

    var next = copy best.settings
    for i in group { next[i] = swept.setting }
    found = judged(@scene, next)
    if found.marked < best.marked { (best, settled) = (found, 1) }
  }
}

// Settings are compared as they'd be proposed, which is without their delays if those add echoes.
fn judged(scene: Scene, settings: [Setting]) -> Found {
  checked = drop_harmful_delays(scene, settings)
  Found { marked: survey(scene, checked).marked_count(), settings: checked }
}
