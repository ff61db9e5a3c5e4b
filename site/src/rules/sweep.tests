import ../testing/sample_scenes { chair, seats_not_clear, speaker_at, wired_hall }
import ./hall { Place, Pulpit, Speaker }
import ./wiring { outputs }

// Every setting of a desk whose steps are coarse, but no finer than a sweep's.
fn all_settings(desk: Desk, can_delay: Bool) -> List<Setting> {
  var all = List<Setting>()
  for delay in 0..=(if can_delay { desk.longest_delay } else { 0 }) by desk.delay_step {
    for trim in -400..=100 {
      if trim % desk.level_step == 0 { all.push(Setting { delay, trim }) }
    }
  }

  all
}

test "in any hall, a sweep finds what trying each setting at each seat would" (seed: u32) {
  set_time_limit(120s)
  var scene = wired_hall(seed)
  scene.desk = Desk { delay_step: 7000, longest_delay: 90_000, level_step: 30 }
  start = List.filled_by(scene.speakers.size, i => Setting { delay: i * 14_000, trim: i * -30 })
  for output in outputs(scene.speakers) {
    choices = all_settings(scene.desk, output.all(i => scene.speakers[i].has_delay))
    marked = choices.map(choice => {
      seats_not_clear(scene, List.filled_by(start.size, i => if output.has(i) {
        choice
      } else {
        start[i]
      }))
    })

    swept = sweep(scene, scene.listeners(), start, output, Setting {})
    expect swept.marked == marked.min()
    expect choices.find(swept.setting).map(i => marked[i]) == swept.marked
  }
}

test "a sweep counts a sound that's just on the gap as no echo, and stays near what's preferred" {
  // The voice and the speaker are equally loud, and reach the chair together.
  scene = Scene {
    pulpit: Pulpit { place: Place { x: 0, y: 500 }, voice: 850 },
    speakers: [Speaker { ..speaker_at(0, 500, strength: 850), height: 200 }],
    pews: [chair(1000, 500)],
  }

  for (preferred, found) in [(29_500, 29_500), (30_000, 30_000), (30_500, 30_000)] {
    swept = sweep(scene, scene.listeners(), [Setting {}], [0], Setting { delay: preferred })
    expect swept.setting == Setting { delay: found } and swept.marked == 0
  }
}
