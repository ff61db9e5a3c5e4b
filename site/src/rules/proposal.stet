// From a plan to the settings for one of its services.
import ./desk { Setting }
import ./hall { Pew, Speaker }
import ./plan { Plan, Service }
import ./scene { Scene }
import ./tuning { adds_no_echo, follows_idle_rule, puts_seats_first, tune }
import ./units { decibel }

pub fn scene_of(plan: Plan, service: Service) -> Scene {
  claim result.speakers == plan.speakers.filter(speaker => not service.speakers_off.has(speaker.id))
  claim result.pews == plan.pews.filter(pew => not service.pews_empty.has(pew.id))
  claim result.pulpit == plan.pulpit and result.rule == plan.rule and result.desk == plan.desk
  claim result.air == service.air and result.target == service.target

  Scene {
    pulpit: plan.pulpit,
    speakers: plan.speakers.filter(speaker => service.uses_speaker(speaker.id)),
    pews: plan.pews.filter(pew => service.uses_pew(pew.id)),
    air: service.air,
    target: service.target,
    rule: plan.rule,
    desk: plan.desk,
  }
}

// One setting for each speaker that's on, in the plan's order.
pub fn propose(plan: Plan, service: Service) -> List<Setting> {
  claim result.size == plan.speakers.count(speaker => service.uses_speaker(speaker.id))
  claim every setting in result {
    0 <= setting.delay <= plan.desk.longest_delay and setting.delay % plan.desk.delay_step == 0
  }

  claim every setting in result {
    -40 * decibel <= setting.trim <= 10 * decibel and setting.trim.abs() % plan.desk.level_step == 0
  }

  claim every i, speaker in plan.speakers.filter(it => service.uses_speaker(it.id)) {
    speaker.has_delay or result[i].delay == 0
  }

  claim adds_no_echo(scene_of(plan, service), result)
  claim follows_idle_rule(scene_of(plan, service), result)
  claim puts_seats_first(scene_of(plan, service), result)

  tune(scene_of(plan, service))
}

spec fn share_pulpit_and_rules(a: Plan, b: Plan) -> Bool {
  a.pulpit == b.pulpit and a.desk == b.desk and a.rule == b.rule
}

// Two plans give a service the same settings if they agree on what it uses, however they differ in
// the speakers that are off and the pews that are empty.
pub proof fn only_what_is_used_matters(a: Plan, b: Plan, service: Service) {
  require share_pulpit_and_rules(a, b)
  require a.speakers.filter(it => service.uses_speaker(it.id))
    == b.speakers.filter(it => service.uses_speaker(it.id))
  require a.pews.filter(it => service.uses_pew(it.id))
    == b.pews.filter(it => service.uses_pew(it.id))
  claim propose(a, service) == propose(b, service)
}

// The same rule from a volunteer's side. A speaker that's off might as well be taken off the wall.
pub proof fn an_off_speaker_might_as_well_be_gone(a: Plan, b: Plan, service: Service, i: Size) {
  require i < a.speakers.size and service.speakers_off.has(a.speakers[i].id)
  require b.speakers == a.speakers[..i] + a.speakers[i + 1..]
  require b.pews == a.pews and share_pulpit_and_rules(a, b)
  claim propose(a, service) == propose(b, service)

  only_what_is_used_matters(a, b, service)
}

// Likewise, a pew that's empty might as well be carried out.
pub proof fn an_empty_pew_might_as_well_be_gone(a: Plan, b: Plan, service: Service, i: Size) {
  require i < a.pews.size and service.pews_empty.has(a.pews[i].id)
  require b.pews == a.pews[..i] + a.pews[i + 1..]
  require b.speakers == a.speakers and share_pulpit_and_rules(a, b)
  claim propose(a, service) == propose(b, service)

  only_what_is_used_matters(a, b, service)
}
