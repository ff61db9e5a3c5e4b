import ./hall { Pew, Place, Pulpit }

// The pulpit, one speaker and some chairs stand in a line. The speaker is as high as the preacher.
fn aligned(speaker_x: Int, angle: Int, chairs: [Int]) -> Setting {
  scene = Scene {
    pulpit: Pulpit { place: Place { x: 500, y: 500 } },
    speakers: [
      Speaker { id: 0, name: "S", place: Place { x: speaker_x, y: 500, angle }, height: 200 },
    ],
    pews: chairs.map(x => Pew { id: x, name: "Chair", place: Place { x, y: 500 }, seats: 1 }),
  }

  align(scene, scene.listeners(), 0)
}

test "a speaker 20 m down the hall waits for the voice, and then 10 ms more" {
  // The chair hears the voice after 87.44 ms, and the speaker after 29.23 ms at 64 dB.
  expect aligned(2500, 0, [3500]) == Setting { delay: 68_211, trim: 40 }
}

test "seats behind a speaker or far beyond it don't pull its setting" {
  expect aligned(2500, 0, [1000, 2400, 3500, 7000]) == aligned(2500, 0, [3500])
}

test "a speaker behind the pulpit would like a negative delay" {
  expect aligned(0, 0, [1500]).delay < 0
}

test "a speaker that faces away from everyone is turned right down" {
  expect aligned(2500, 180, [3500]) == Setting { delay: 0, trim: lowest_trim }
}
