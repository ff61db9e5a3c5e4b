// Everything that a volunteer enters, which is what's saved, and the changes that can be made to
// it.
import json { Json }
import ./acoustics { Celsius }
import ./desk { Desk }
import ./echo { EchoRule }
import ./hall { Name, Pew, Place, Pulpit, Reach, Room, Speaker }
import ./scene { Target }
import ./units { decibel }

// These bound how long the page waits for a proposal. Near them that takes seconds, as README.md
// says.
pub const max_speakers = 16
pub const max_pews = 150
pub const max_services = 8

// A service lists what it leaves out, so a new pew or speaker starts out in use at all of them.
pub data Service is Json {
  key id: Int,
  name: Name,
  target: Target = 68 * decibel,
  air: Celsius = 20,
  speakers_off: Set<Int> = Set(),
  pews_empty: Set<Int> = Set(),
}

pub fn Service.uses_speaker(self, id: Int) -> Bool { not @speakers_off.has(id) }
pub fn Service.uses_pew(self, id: Int) -> Bool { not @pews_empty.has(id) }

pub fn Service.set_speaker(edit self, id: Int, is_on: Bool) {
  claim @uses_speaker(id) == is_on
  claim identical(self, Service { ..old self, speakers_off: @speakers_off })
  claim every other: Int {
    other == id or @uses_speaker(other) == old @uses_speaker(other)
  }

  if is_on { _ = @speakers_off.swap_remove(id) } else { _ = @speakers_off.add(id) }
}

pub fn Service.set_pew(edit self, id: Int, is_used: Bool) {
  claim @uses_pew(id) == is_used
  claim identical(self, Service { ..old self, pews_empty: @pews_empty })
  claim every other: Int { other == id or @uses_pew(other) == old @uses_pew(other) }

  if is_used { _ = @pews_empty.swap_remove(id) } else { _ = @pews_empty.add(id) }
}

pub type Plan {
  pub name: Name,
  pub desk: Desk = Desk {},
  pub rule: EchoRule = EchoRule {},
  pub readonly room: Room,
  pub readonly pulpit: Pulpit,
  pub readonly speakers: List<Speaker>,
  pub readonly pews: List<Pew>,
  pub readonly services: List<Service>,
}
  claim @speakers.size <= max_speakers and @pews.size <= max_pews
  claim 1 <= @services.size <= max_services
  // Nothing can be lost beyond a wall.
  claim is_within(@pulpit.place, @room)
  claim every speaker in @speakers { is_within(speaker.place, @room) }
  claim every pew in @pews { is_within(pew.place, @room) }
  // Ids rise along each list, so no two are the same, and switching one thing never switches
  // another.
  claim every i in 1..@speakers.size { @speakers[i - 1].id < @speakers[i].id }
  claim every i in 1..@pews.size { @pews[i - 1].id < @pews[i].id }
  claim every i in 1..@services.size { @services[i - 1].id < @services[i].id }

pub Plan is Json { is_saved = true }

// The page counts ids up from 1, so no plan of its own comes near this.
const id_limit = 1_000_000_000

// Reads a plan from a file, which anyone could have written.
pub fn read_plan(text: Str) -> Plan? {
  // However many things are added to it, their ids won't overflow.
  claim if result is some(opened) {
    (every speaker in opened.speakers { speaker.id < Int.max_value() / 2 })
      and (every pew in opened.pews { pew.id < Int.max_value() / 2 })
      and (every service in opened.services { service.id < Int.max_value() / 2 })
  }

  plan = try json.try_decode<Plan>(text)
  has_room = plan.speakers.all(speaker => speaker.id < id_limit)
    and plan.pews.all(pew => pew.id < id_limit)
    and plan.services.all(service => service.id < id_limit)

  if has_room { plan } else { none }
}

pub proof fn an_id_names_one_pew(plan: Plan) {
  claim every a in plan.pews {
    every b in plan.pews { a.id != b.id or a == b }
  }
}

fn is_within(place: Place, room: Room) -> Bool { place.x <= room.depth and place.y <= room.width }

fn fitted(place: Place, room: Room, reach: Reach = Reach {}) -> Place {
  room.fit(place.x, place.y, place.angle, reach)
}

// An empty hall, with the pulpit in the middle of its front, and one service.
pub fn Plan.new(name: Name, room: Room) -> Plan {
  Plan {
    name,
    room,
    pulpit: Pulpit { place: Place { x: 200, y: room.width / 2 } },
    speakers: [],
    pews: [],
    services: [Service { id: 1, name: "Sunday worship" }],
  }
}

pub fn Plan.speaker(self, id: Int) -> Speaker? {
  @speakers.first_where(speaker => speaker.id == id)
}

pub fn Plan.pew(self, id: Int) -> Pew? { @pews.first_where(pew => pew.id == id) }

pub fn Plan.service(self, id: Int) -> Service? {
  @services.first_where(service => service.id == id)
}

// No switch has moved at any service, except perhaps that of this speaker.
spec fn same_switches_but_speaker(a: [Service], b: [Service], id: Int) -> Bool {
  a.size == b.size and every i, service in a {
    Service { ..service, speakers_off: b[i].speakers_off } == b[i] and every other: Int {
      other == id or service.uses_speaker(other) == b[i].uses_speaker(other)
    }
  }
}

spec fn same_switches_but_pew(a: [Service], b: [Service], id: Int) -> Bool {
  a.size == b.size and every i, service in a {
    Service { ..service, pews_empty: b[i].pews_empty } == b[i] and every other: Int {
      other == id or service.uses_pew(other) == b[i].uses_pew(other)
    }
  }
}

// Each `add` gives the thing a new id and returns that, or returns none if the list is full. A
// service may already list that id, if it came from a file or another tab removed a pew in
// mid-sweep.
pub fn Plan.add_speaker(edit self, speaker: Speaker) -> Int? {
  claim (result is none) == (old @speakers.size == max_speakers)
  claim if result is none { identical(self, old self) }
  claim identical(self, Plan { ..old self, speakers: @speakers, services: @services })
  claim if result is some(id) {
    @speakers.last()?.id == id
      and @speakers[..@speakers.size - 1] == old @speakers
      and (every service in @services { service.uses_speaker(id) })
      and same_switches_but_speaker(@services, old @services, id)
  }

  if @speakers.size >= max_speakers { return none }

  id = (@speakers.last()?.id else 0) + 1
  @speakers.push(Speaker { ..speaker, id, place: fitted(speaker.place, @room) })
  for edit service in @services { service.set_speaker(id, true) }
  id
}

pub fn Plan.add_pew(edit self, pew: Pew) -> Int? {
  claim (result is none) == (old @pews.size == max_pews)
  claim if result is none { identical(self, old self) }
  claim identical(self, Plan { ..old self, pews: @pews, services: @services })
  claim if result is some(id) {
    @pews.last()?.id == id
      and @pews[..@pews.size - 1] == old @pews
      and (every service in @services { service.uses_pew(id) })
      and same_switches_but_pew(@services, old @services, id)
  }

  if @pews.size >= max_pews { return none }

  id = (@pews.last()?.id else 0) + 1
  @pews.push(Pew { ..pew, id, place: fitted(pew.place, @room, reach: pew.reach()) })
  for edit service in @services { service.set_pew(id, true) }
  id
}

pub fn Plan.add_service(edit self, service: Service) -> Int? {
  claim (result is none) == (old @services.size == max_services)
  claim identical(self, Plan { ..old self, services: @services })
  claim match result {
    some(id) => @services == old @services + [Service { ..service, id }]
    none => @services == old @services
  }

  if @services.size >= max_services { return none }

  id = @services[@services.size - 1].id + 1
  @services.push(Service { ..service, id })
  id
}

// Each `put` replaces the thing that has the same id, if it's still there.
pub fn Plan.put_pulpit(edit self, pulpit: Pulpit) {
  claim identical(self, Plan { ..old self, pulpit: @pulpit })
  claim if is_within(pulpit.place, @room) { @pulpit == pulpit }

  @pulpit = Pulpit { ..pulpit, place: fitted(pulpit.place, @room) }
}

pub fn Plan.put_speaker(edit self, speaker: Speaker) {
  claim identical(self, Plan { ..old self, speakers: @speakers })
  claim @speakers.filter(it => it.id != speaker.id)
    == (old @speakers).filter(it => it.id != speaker.id)

  claim @speakers.size == old @speakers.size and every i, before in old @speakers {
    @speakers[i].id == before.id
      and if before.id == speaker.id and is_within(speaker.place, @room) { @speakers[i] == speaker }
  }

  i = @speakers.find_where(other => other.id == speaker.id) else return
  @speakers[i] = Speaker { ..speaker, place: fitted(speaker.place, @room) }
}

pub fn Plan.put_pew(edit self, pew: Pew) {
  claim identical(self, Plan { ..old self, pews: @pews })
  claim @pews.filter(it => it.id != pew.id) == (old @pews).filter(it => it.id != pew.id)

  // A wall may stop the pew short of its place, which rests on its reach and is only tested.
  claim @pews.size == old @pews.size and every i, before in old @pews {
    @pews[i].id == before.id
      and if before.id == pew.id {
        Pew { ..@pews[i], place: pew.place } == pew and @pews[i].place.angle == pew.place.angle
      }
  }

  i = @pews.find_where(other => other.id == pew.id) else return
  @pews[i] = Pew { ..pew, place: fitted(pew.place, @room, reach: pew.reach()) }
}

pub fn Plan.put_service(edit self, service: Service) {
  claim identical(self, Plan { ..old self, services: @services })
  claim @services.size == old @services.size and every i, before in old @services {
    @services[i] == if before.id == service.id { service } else { before }
  }

  i = @services.find_where(other => other.id == service.id) else return
  @services[i] = service
}

// The services forget a thing that's removed, since a later one may be given its id.
pub fn Plan.remove_speaker(edit self, id: Int) {
  claim @speakers == (old @speakers).filter(it => it.id != id)
  claim same_switches_but_speaker(@services, old @services, id)
  claim identical(self, Plan { ..old self, speakers: @speakers, services: @services })

  _ = @speakers.remove(@speakers.find_where(speaker => speaker.id == id) else return)
  for edit service in @services { _ = service.speakers_off.swap_remove(id) }
}

pub fn Plan.remove_pew(edit self, id: Int) {
  claim @pews == (old @pews).filter(it => it.id != id)
  claim same_switches_but_pew(@services, old @services, id)
  claim identical(self, Plan { ..old self, pews: @pews, services: @services })

  _ = @pews.remove(@pews.find_where(pew => pew.id == id) else return)
  for edit service in @services { _ = service.pews_empty.swap_remove(id) }
}

// The last service stays.
pub fn Plan.remove_service(edit self, id: Int) {
  claim identical(self, Plan { ..old self, services: @services })
  claim @services
    == if old @services.size == 1 {
      old @services
    } else {
      (old @services).filter(it => it.id != id)
    }

  if @services.size == 1 { return }
  _ = @services.remove(@services.find_where(service => service.id == id) else return)
}

// Moves the walls. It returns false, and changes nothing, if a wall would cut through something.
pub fn Plan.resize(edit self, room: Room) -> Bool {
  claim identical(self, if result { Plan { ..old self, room } } else { old self })

  has_space = is_within(@pulpit.place, room)
    and @speakers.all(speaker => is_within(speaker.place, room))
    and @pews.all(pew => fitted(pew.place, room, reach: pew.reach()) == pew.place)

  if has_space { @room = room }
  has_space
}
