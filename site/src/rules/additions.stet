// Adds pieces to a plan, each with a name and a place of its own, and takes them away again.
// An addition returns the new piece, or none if the plan has as many as it can hold.
import ./edits { Piece, shifted }
import ./hall { Name, Pew, Place, Reach, Room, Speaker, wrap_angle }
import ./plan { Plan }
import ./units { Centimeters, meter }

pub fn add_speaker(edit plan: Plan) -> Piece? {
  middle = Place { x: plan.room.depth / 2, y: plan.room.width / 2 }
  name = unused_name("Speaker ", plan.speakers.map(speaker => speaker.name))
  place = free_place(plan.room, all_places(plan), middle)
  :speaker(try plan.add_speaker(Speaker { id: 0, name, place }))
}

// The new speaker is the mirror image of this one, across the middle of the hall. It goes elsewhere
// only if it would hide a speaker that's there already.
pub fn mirror_speaker(edit plan: Plan, speaker: Speaker) -> Piece? {
  require speaker.place.x <= plan.room.depth and speaker.place.y <= plan.room.width

  spec across = old plan.room.width - speaker.place.y
  spec is_spot_free = every other in old plan.speakers {
    (other.place.x - speaker.place.x).abs() >= 80 or (other.place.y - across).abs() >= 80
  }

  claim if result is not none and is_spot_free {
    twin = plan.speakers[plan.speakers.size - 1]
    twin.place.x == speaker.place.x
      and twin.place.y == across
      and (twin.place.angle + speaker.place.angle) % 360 == 0
      and Speaker { ..twin, id: speaker.id, name: speaker.name, place: speaker.place } == speaker
  }

  Place { x, y, angle } = speaker.place
  opposite = Place { x, y: plan.room.width - y, angle: wrap_angle(-angle) }
  name = mirrored_name(speaker.name, plan.speakers.map(other => other.name))
  others = plan.speakers.map(other => other.place)
  place = if hides_any(opposite, others) {
    free_place(plan.room, others, opposite)
  } else {
    opposite
  }

  :speaker(try plan.add_speaker(Speaker { ..speaker, name, place }))
}

// The new pew is like `model`, or else the latest one, and goes in the first gap behind it.
pub fn add_pew(edit plan: Plan, model: Pew? = none) -> Piece? {
  first = Pew { id: 0, name: "1", place: Place { x: 5 * meter, y: plan.room.width / 2 } }
  like = copy (model else plan.pews.last() else first)
  name = unused_name("", plan.pews.map(pew => pew.name))
  place = free_place(plan.room, all_places(plan), like.place, reach: like.reach())
  :pew(try plan.add_pew(Pew { ..like, name, place }))
}

// The pulpit stays.
pub fn remove(edit plan: Plan, piece: Piece) {
  match piece {
    :pulpit => {}
    :speaker(id) => plan.remove_speaker(id)
    :pew(id) => plan.remove_pew(id)
  }
}

fn all_places(plan: Plan) -> List<Place> {
  [plan.pulpit.place] + plan.speakers.map(it => it.place) + plan.pews.map(it => it.place)
}

fn hides_any(place: Place, others: [Place]) -> Bool {
  others.any(other => hides((other.x - place.x).abs(), (other.y - place.y).abs()))
}

// A piece hides one whose middle is less than 80 cm from its own.
fn hides(along: Centimeters, across: Centimeters) -> Bool {
  claim if result { along < 80 and across < 80 }

  along * along + across * across < 80 * 80
}

// Looks toward the back of the hall a meter at a time, and then toward the front, so that a new
// piece doesn't hide an old one.
fn free_place(room: Room, taken: [Place], wanted: Place, reach: Reach = Reach {}) -> Place {
  for direction in [1, -1] {
    for steps in 0..=room.depth / meter {
      moved = shifted(wanted, direction * steps * meter, 0)
      place = room.fit(moved.x, moved.y, moved.angle, reach)
      if not hides_any(place, taken) { return place }
    }
  }

  wanted
}

// The prefix and a number, counting on from the number of names that there are.
pub fn unused_name(prefix: Str, taken: [Name]) -> Name {
  var number = taken.size + 1
  while taken.any(name => name[..] == "{prefix}{number}") { number += 1 }
  "{prefix}{number}"
}

fn mirrored_name(name: Str, taken: [Name]) -> Name {
  swapped = name.split(' ').list().map(word => other_side(word)).join(" ")
  if Name.of(swapped) is some(fitting) and not taken.has(fitting) { return fitting }

  unused_name("Speaker ", taken)
}

fn other_side(word: Str) -> Text {
  match word {
    "left" => "right"
    "right" => "left"
    "Left" => "Right"
    "Right" => "Left"
    else => word
  }
}
