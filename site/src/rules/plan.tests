const spare_speaker = Speaker { id: 0, name: "Spare", place: Place { x: 1500, y: 100 } }
const spare_pew = Pew { id: 0, name: "Spare", place: Place { x: 1000, y: 500 } }

fn small_plan() -> Plan {
  var plan = Plan("Chapel", Room { depth: 2000, width: 1000 })
  _ = plan.add_speaker(spare_speaker)
  _ = plan.add_pew(spare_pew)
  plan
}

test "a thing that's put beyond a wall stops at it" {
  var plan = small_plan()
  beyond = Place { x: 5000, y: 5000 }
  plan.put_speaker(Speaker { ..plan.speakers[0], place: beyond })
  plan.put_pew(Pew { ..plan.pews[0], place: beyond })
  expect plan.speakers[0].place == Place { x: 2000, y: 1000 }
  expect plan.pews[0].place == Place { x: 1972, y: 835 }
}

test "a new speaker or pew doesn't inherit the switch of one that was removed" {
  var plan = small_plan()
  plan.put_service(Service {
    ..plan.services[0],
    speakers_off: Set.of([1]),
    pews_empty: Set.of([1]),
  })

  plan.remove_speaker(1)
  plan.remove_pew(1)
  expect plan.add_speaker(spare_speaker) == 1 and plan.add_pew(spare_pew) == 1
  expect plan.services[0].uses_speaker(1) and plan.services[0].uses_pew(1)
}

// Another tab can remove a pew while it's being swept, and a file can list any id.
test "a new speaker or pew starts out in use, even if a service listed its id beforehand" {
  var plan = small_plan()
  plan.put_service(Service {
    ..plan.services[0],
    speakers_off: Set.of([2]),
    pews_empty: Set.of([2]),
  })

  expect plan.add_speaker(spare_speaker) == 2 and plan.add_pew(spare_pew) == 2
  expect plan.services[0].uses_speaker(2) and plan.services[0].uses_pew(2)
}

test "changing or removing a thing that has gone does nothing" {
  var plan = small_plan()
  plan.put_speaker(Speaker { ..spare_speaker, id: 7 })
  plan.remove_pew(7)
  expect plan == small_plan()
}

test "the last service can't be removed" {
  var plan = small_plan()
  expect plan.add_service(Service { id: 0, name: "새벽기도" }) == 2
  plan.remove_service(1)
  plan.remove_service(2)
  expect plan.services.map(service => service.name) == ["새벽기도"]
}

test "a full list takes no more" {
  var plan = small_plan()
  for _ in 1..max_speakers { expect plan.add_speaker(spare_speaker) is not none }
  expect plan.add_speaker(spare_speaker) is none
}

test "a wall can come up to a speaker or the end of a pew, and no further" {
  var plan = small_plan()
  expect not plan.resize(Room { depth: 1499, width: 1000 })
  expect plan.resize(Room { depth: 1500, width: 1000 })

  plan.put_pew(Pew { ..plan.pews[0], place: Place { x: 1000, y: 700 } })
  expect not plan.resize(Room { depth: 1500, width: 864 })
  expect plan.resize(Room { depth: 1500, width: 865 })
}

test "a plan reads back, unless it has been edited to break a rule" {
  text = json.encode(small_plan())
  expect json.try_decode<Plan>(text) == small_plan()
  expect json.try_decode<Plan>(text.replace(`"depth":2000`, `"depth":900`)) is none
  expect json.try_decode<Plan>(text.replace(`"delay_step":500`, `"delay_step":0`)) is none
}

test "a file can hold only a built-in delay that its field would take" {
  (written, is_good) =
    each((100, true), (100_000, true), (-100, false), (100_100, false), (2550, false))
  text = json.encode(small_plan()).replace(`"built_in_delay":0`, "\"built_in_delay\":{written}")
  expect read_plan(text)?.speakers[0].built_in_delay == if is_good { some(written) } else { none }
}
