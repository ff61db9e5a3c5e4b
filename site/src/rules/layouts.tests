const room = Room { depth: 1030, width: 1001 }

test "pews are laid out in rows, evenly about the middle" {
  plan = lay_out("Chapel", room, Seating { rows: 2, blocks: 2, seats: 4 })
  expect plan.pews.map(pew => "{pew.name} {pew.place.x} {pew.place.y}")
    == ["1A 600 330", "1B 600 670", "2A 700 330", "2B 700 670"]
}

test "seating that doesn't fit is refused" {
  expect Seating { rows: 5, blocks: 2, seats: 8 }.misfit(room) is none
  expect Seating { rows: 6, blocks: 2, seats: 8 }.misfit(room) == :too_deep
  expect Seating { rows: 5, blocks: 2, seats: 9 }.misfit(room) == :too_wide
  expect Seating { rows: 38, blocks: 4, seats: 1 }.misfit(Room { depth: 8000, width: 8000 })
    == :too_many_pews
}

test "seating that fits gets every pew where it was meant to be" (
  any_room: Room,
  seating: Seating,
) {
  if seating.misfit(any_room) is not none { return }

  plan = lay_out("Hall", any_room, seating)
  expect plan.pews.size == seating.rows * seating.blocks
  for i, pew in plan.pews {
    expect pew.place == pew_at(any_room, seating, i / seating.blocks, i % seating.blocks).place
  }
}

test "the two sides of the example mirror each other to the centimeter" {
  plan = example()
  expect plan.pews[0].place.y + plan.pews[1].place.y == plan.room.width
}
