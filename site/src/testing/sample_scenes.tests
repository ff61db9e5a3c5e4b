// Sample scenes for the tests of the rules, and plain counts of their seats.
import random
import ../rules/desk { Desk, Setting }
import ../rules/hall { Pew, Place, Pulpit, Room, Speaker }
import ../rules/scene { Scene }
import ./sample_plans { anywhere }

pub fn speaker_at(x: Int, y: Int, strength: Int = 840) -> Speaker {
  Speaker { id: 0, name: "Speaker", place: Place { x, y }, strength }
}

pub fn chair(x: Int, y: Int) -> Pew {
  Pew { id: 0, name: "Chair", place: Place { x, y }, seats: 1 }
}

// A few speakers and pews, placed and aimed anyhow, but close enough to matter to each other.
pub fn scattered_hall(seed: Int) -> Scene {
  var rng = random.new(seed)
  room = Room { depth: 3000, width: 1000 }
  Scene {
    pulpit: Pulpit { place: anywhere(edit rng, room) },
    speakers: List.filled_by(rng.between(1, 4), id => Speaker {
      id,
      name: "Speaker {id}",
      place: anywhere(edit rng, room),
      spread: rng.between(30, 180),
      strength: rng.between(750, 1100),
      has_delay: rng.chance(0.9),
    }),
    pews: List.filled_by(rng.between(0, 4), id => Pew {
      id,
      name: "Pew",
      place: anywhere(edit rng, room),
      seats: rng.between(1, 4),
    }),
    target: rng.between(500, 750),
    desk: Desk { level_step: rng.between(1, 30) },
  }
}

// The same, with its speakers on two outputs or on their own.
pub fn wired_hall(seed: Int) -> Scene {
  var scene = scattered_hall(seed), rng = random.new(seed + 1)
  for edit it in scene.speakers { it.output = ["", "A", "a", "B"][rng.below(4)] }
  scene
}

// The same, with some of its speakers late by themselves.
pub fn late_hall(seed: Int) -> Scene {
  var scene = wired_hall(seed), rng = random.new(seed + 2)
  for edit it in scene.speakers {
    if rng.chance(0.6) { it.built_in_delay = 100 * rng.between(1, 1000) }
  }

  scene
}

// Rows of pews, and three pairs of speakers along the walls, of which some lack delay.
pub fn drawn_church(seed: Int) -> Scene {
  var rng = random.new(seed)
  spacing = rng.between(600, 1200)
  Scene {
    pulpit: Pulpit { place: Place { x: 200, y: 400 } },
    speakers: List.filled_by(6, id => Speaker {
      id,
      name: "Speaker {id}",
      place: Place { x: 200 + id / 2 * spacing, y: 50 + id % 2 * 700, angle: 25 - id % 2 * 50 },
      strength: rng.between(800, 900),
      has_delay: rng.chance(0.7),
      output: ["", "", "", "Pair {id / 2}"][rng.below(4)],
    }),
    pews: List.filled_by(8, id => Pew {
      id,
      name: "Pew",
      place: Place { x: 600 + id * spacing / 3, y: 400 },
      seats: 2,
    }),
    desk: Desk { longest_delay: [10_000, 40_000, 200_000][rng.below(3)] },
  }
}

// These two go seat by seat, so that they check the counts that the page takes from a Survey.
pub fn seats_not_clear(scene: Scene, settings: [Setting]) -> Int {
  scene.listeners().count(listener => scene.verdict(listener.arrivals(settings)) != :clear)
}

pub fn seats_with_echo(scene: Scene, settings: [Setting]) -> Int {
  scene.listeners().count(listener => scene.verdict(listener.arrivals(settings)) == :echo)
}
