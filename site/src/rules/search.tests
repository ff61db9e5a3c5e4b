// These go through `tune`, so they're about the settings that the page would give.
import ../testing/sample_scenes { chair, seats_not_clear, seats_with_echo, speaker_at }
import ./alignment { align_all }
import ./desk { Desk, without_delays }
import ./hall { Pew, Place, Pulpit }
import ./tuning { tune }

// A narrow hall, with a pair of speakers at the front and another pair 14 m behind them.
fn long_hall(desk: Desk = Desk {}) -> Scene {
  Scene {
    pulpit: Pulpit { place: Place { x: 200, y: 400 } },
    speakers: [
      speaker_at(200, 100), speaker_at(200, 700), speaker_at(1600, 100), speaker_at(1600, 700),
    ],
    pews: List.filled_by(20, row => Pew {
      id: row,
      name: "Pew",
      place: Place { x: 700 + row * 100, y: 400 },
    }),
    desk,
  }
}

test "delays cure a long hall, without leaving any seat too quiet" {
  scene = long_hall()
  settings = tune(scene)
  expect seats_with_echo(scene, without_delays(settings)) >= 50
  expect seats_not_clear(scene, settings) == 0

  // Sound takes 41 ms to go from the front pair to the rear one.
  expect 35_000 <= settings[2].delay - settings[0].delay <= 45_000
}

test "a hall that's the same on both sides gets settings that are" {
  settings = tune(long_hall())
  expect settings[0] == settings[1] and settings[2] == settings[3]
}

test "a coarse desk gets its own steps, and still cures the hall" {
  scene = long_hall(Desk { delay_step: 7000, level_step: 30 })
  settings = tune(scene)
  expect settings.all(setting => setting.delay % 7000 == 0 and setting.trim % 30 == 0)
  expect seats_not_clear(scene, settings) == 0
}

test "when the desk can't delay enough, the search makes the most of what it has" {
  scene = long_hall(Desk { longest_delay: 14_000 })
  textbook = align_all(scene, scene.listeners()).map(setting => scene.desk.nearest(setting))
  expect seats_not_clear(scene, textbook) >= 50
  expect seats_not_clear(scene, tune(scene)) == 0
}

test "a speaker whose channel has no delay is given none" {
  var scene = long_hall()
  scene.speakers[0].has_delay = false
  expect tune(scene).map(setting => setting.delay > 0) == [false, true, true, true]
}

test "a speaker behind the pulpit gets no delay, and not a negative one" {
  scene = Scene {
    ..long_hall(),
    pulpit: Pulpit { place: Place { x: 650, y: 400 } },
    speakers: [speaker_at(0, 400)],
  }

  expect tune(scene)[0].delay == 0
}

test "a hall with no speakers or no listeners can be tuned" {
  expect tune(Scene { ..long_hall(), speakers: [] }) == []
  expect tune(Scene { ..long_hall(), pews: [] }) == List.filled(4, Setting { trim: -400 })
}

test "the search counts the same echoes as the rule" (scene: Scene, seat: Place) {
  arrivals = scene.listener_at(seat.point()).arrivals(List.filled(scene.speakers.size, Setting {}))
  expect (echo_severity(scene.rule.blend(arrivals), arrivals) > 0) == scene.rule.has_echo(arrivals)
}

test "one speaker of a pair is moved alone when that clears seats" {
  // The left rear speaker points back at the front pews, so what suits its twin doesn't suit it.
  var scene = long_hall(Desk { longest_delay: 10_000 })
  scene.speakers[2].place.angle = 180
  settings = tune(scene)
  expect seats_not_clear(scene, settings) == 0
}

test "a speaker that hangs over the only chair gets the same setting however it's aimed" {
  var scene = Scene {
    pulpit: Pulpit { place: Place { x: 0, y: 500 } },
    speakers: [speaker_at(2000, 500)],
    pews: [chair(2000, 500)],
  }

  scene.speakers[0].place.angle = each(0, 90, 180, -90, -135)

  // The voice takes 58.3 ms. The speaker is 1.8 m up, so it takes 5.2 ms and loses 5.1 dB.
  expect tune(scene) == [Setting { delay: 63_000, trim: -110 }]
}
