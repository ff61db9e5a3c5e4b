// Sample plans for the tests, and ways to vary one.
import random
import ../rules/desk { Desk }
import ../rules/echo { EchoRule }
import ../rules/hall { Name, OutputName, Pew, Place, Pulpit, Room, Speaker }
import ../rules/layouts { Seating, example, lay_out }
import ../rules/plan { Plan, Service }

// A hall that's simple enough to work out by hand. Everything stands on one line, both speakers are
// at ear height, and sound covers a meter in 2.9136 ms.
//
//     pulpit and Main at 0 m      Fill at 20 m      a chair, Back, at 30 m
//
// The chair hears the voice after 87.4 ms at 38.5 dB, Main after 87.4 ms at 64.0 dB, and Fill after
// 29.1 ms at 64.0 dB. So Main is an echo there, unless Fill is delayed.
pub fn corridor() -> Plan {
  var plan = Plan("Corridor", Room { depth: 4000, width: 1000 })
  plan.put_pulpit(Pulpit { place: Place { x: 0, y: 500 } })
  _ = plan.add_speaker(Speaker {
    id: 0,
    name: "Main",
    place: Place { x: 0, y: 500 },
    height: 120,
    strength: 935,
  })

  _ = plan.add_speaker(Speaker {
    id: 0,
    name: "Fill",
    place: Place { x: 2000, y: 500 },
    height: 120,
  })

  _ = plan.add_pew(Pew { id: 0, name: "Back", place: Place { x: 3000, y: 500 }, seats: 1 })
  plan
}

// The desk has no delays, and both speakers are so weak that neither can be spared. So the three
// seats at the back hear Main as an echo.
pub fn incurable_corridor() -> Plan {
  var plan = corridor()
  plan.desk.longest_delay = 0
  plan.put_pew(Pew { ..plan.pews[0], seats: 3 })
  for speaker in copy plan.speakers {
    plan.put_speaker(Speaker { ..speaker, strength: speaker.strength - 140 })
  }

  plan
}

// There are no speakers, and a 90 dB voice reaches three chairs. Near hears it at 83.3 dB, Middle
// at 70.0 dB and Far at 60.5 dB, where 68 dB is wanted.
pub fn unamplified_hall() -> Plan {
  var plan = Plan("Unamplified", Room { depth: 4000, width: 1000 })
  plan.put_pulpit(Pulpit { place: Place { x: 0, y: 500 }, voice: 900 })
  for (name, x) in [("Near", 200), ("Middle", 1000), ("Far", 3000)] {
    _ = plan.add_pew(Pew { id: 0, name: "{name}", place: Place { x, y: 500 }, seats: 1 })
  }

  plan
}

// The example church, with all six speakers on at dawn prayer, and this many rows in use.
pub fn dawn_with_all_on(rows: Int = 5) -> Plan {
  var plan = example()
  plan.put_service(Service {
    ..plan.services[1],
    speakers_off: Set(),
    pews_empty: Set.of(plan.pews[2 * rows..].map(pew => pew.id)),
  })

  plan
}

// The example church, with its rear pair on a link that takes 30 ms.
pub fn rear_pair_on_link() -> Plan { made_late(example(), [0, 0, 0, 0, 30_000, 30_000]) }

// The same plan, with its first speakers on these outputs.
pub fn wired(take plan: Plan, outputs: [Str]) -> Plan {
  for i, output in outputs {
    plan.put_speaker(Speaker { ..plan.speakers[i], output: OutputName("{output}") })
  }

  plan
}

// The same plan, with these built-in delays for its first speakers.
pub fn made_late(take plan: Plan, built_in_delays: [Int]) -> Plan {
  for i, built_in_delay in built_in_delays {
    plan.put_speaker(Speaker { ..plan.speakers[i], built_in_delay })
  }

  plan
}

// The same plan, in which the speakers at these positions can't be delayed.
pub fn made_undelayable(take plan: Plan, positions: [Int]) -> Plan {
  for i in positions {
    plan.put_speaker(Speaker { ..plan.speakers[i], has_delay: false })
  }

  plan
}

// As many seats and speakers as a plan can have, with the speakers scattered and aimed anyhow.
pub fn largest_plan() -> Plan {
  var plan = lay_out(
    "Largest",
    Room { depth: 6000, width: 2400 },
    Seating { rows: 50, blocks: 3, seats: 12 },
  )
  for i in 0..14 {
    place = Place { x: 500 + i * 370, y: i * 1100 % 2400, angle: i * 40 % 160 - 80 }
    _ = plan.add_speaker(Speaker { id: 0, name: "Speaker {i + 3}", place })
  }

  plan
}

// A small hall that's laid out anyhow, with two services that each leave some of it out.
pub fn drawn_plan(seed: Int) -> Plan {
  var rng = random.new(seed)
  room = Room { depth: 4000, width: 1200 }
  var plan = Plan("Drawn", room)
  plan.desk = Desk {
    delay_step: rng.between(10, 5000),
    longest_delay: rng.between(0, 100_000),
    level_step: rng.between(1, 30),
  }

  plan.rule = EchoRule { gap: rng.between(10_000, 40_000), margin: rng.between(30, 200) }
  plan.put_pulpit(Pulpit { place: anywhere(edit rng, room), voice: rng.between(600, 1000) })
  for i in 0..4 {
    _ = plan.add_speaker(Speaker {
      id: 0,
      name: "Horn {i}",
      place: anywhere(edit rng, room),
      spread: rng.between(30, 180),
      strength: rng.between(700, 1000),
      has_delay: rng.chance(0.7),
    })

    _ = plan.add_pew(Pew {
      id: 0,
      name: "P{i}",
      place: anywhere(edit rng, room),
      seats: rng.between(1, 4),
    })
  }

  plan.put_service(drawn_service(edit rng, "Morning"))
  _ = plan.add_service(drawn_service(edit rng, "Evening"))
  plan
}

fn drawn_service(edit rng: random.Rng, name: Name) -> Service {
  Service {
    id: 1,
    name,
    target: rng.between(500, 800),
    air: rng.between(-10, 40),
    speakers_off: Set.of([1, 2, 3, 4].filter(_ => rng.chance(0.3))),
    pews_empty: Set.of([1, 2, 3, 4].filter(_ => rng.chance(0.3))),
  }
}

pub fn anywhere(edit rng: random.Rng, room: Room) -> Place {
  Place {
    x: rng.between(0, room.depth),
    y: rng.between(0, room.width),
    angle: rng.between(-180, 180),
  }
}
