// From a plan to the settings for one of its services.
import ./desk { Setting }
import ./hall { Pew, Speaker }
import ./plan { Plan, Service }
import ./safeguards { adds_no_echo }
import ./scene { Scene }
import ./tuning { follows_shortage_rule, puts_seats_first, tune }
import ./units { decibel }
import ./wiring { share_output }

pub fn scene_of(plan: Plan, service: Service) -> Scene {
  claim result.speakers == plan.speakers.filter(speaker => not service.speakers_off.has(speaker.id))
  claim result.pews == plan.pews.filter(pew => not service.pews_empty.has(pew.id))
  claim result.pulpit == plan.pulpit and result.rule == plan.rule and result.desk == plan.desk
  claim result.air == service.air and result.target == service.target

  Scene {
    pulpit: plan.pulpit,
    speakers: plan.speakers.filter(speaker => service.uses_speaker(speaker.id)),
    pews: plan.pews.filter(pew => service.uses_pew(pew.id)),
    air: service.air,
    target: service.target,
    rule: plan.rule,
    desk: plan.desk,
  }
}

// One setting for each speaker that's on, in the plan's order.
pub fn propose(plan: Plan, service: Service) -> List<Setting> {
  claim result.size == plan.speakers.count(speaker => service.uses_speaker(speaker.id))
  claim every setting in result {
    0 <= setting.delay <= plan.desk.longest_delay and setting.delay % plan.desk.delay_step == 0
  }

  claim every setting in result {
    -40 * decibel <= setting.trim <= 10 * decibel and setting.trim.abs() % plan.desk.level_step == 0
  }

  claim every i, speaker in plan.speakers.filter(it => service.uses_speaker(it.id)) {
    speaker.has_delay or result[i].delay == 0
  }

  // One knob can't be in two places, and a speaker that can't be delayed never is.
  spec speakers_on = plan.speakers.filter(it => service.uses_speaker(it.id))
  claim every i, a in speakers_on {
    every j, b in speakers_on {
      if share_output(a, b) {
        result[i] == result[j] and (b.has_delay or result[i].delay == 0)
      }
    }
  }

  claim adds_no_echo(scene_of(plan, service), result)
  claim follows_shortage_rule(scene_of(plan, service), result)
  claim puts_seats_first(scene_of(plan, service), result)

  tune(scene_of(plan, service))
}

spec fn share_pulpit_and_rules(a: Plan, b: Plan) -> Bool {
  a.pulpit == b.pulpit and a.desk == b.desk and a.rule == b.rule
}

// Two services get the same settings if they agree on what they use, however their plans differ in
// the speakers that are off and the pews that are empty.
pub proof fn only_what_is_used_matters(a: Plan, at_a: Service, b: Plan, at_b: Service) {
  require share_pulpit_and_rules(a, b) and at_a.air == at_b.air and at_a.target == at_b.target
  require a.speakers.filter(it => at_a.uses_speaker(it.id))
    == b.speakers.filter(it => at_b.uses_speaker(it.id))
  require a.pews.filter(it => at_a.uses_pew(it.id)) == b.pews.filter(it => at_b.uses_pew(it.id))
  claim propose(a, at_a) == propose(b, at_b)
}

// The same rule from a volunteer's side. A speaker that's off might as well be taken off the wall.
pub proof fn an_off_speaker_might_as_well_be_gone(a: Plan, b: Plan, service: Service, i: Size) {
  require i < a.speakers.size and service.speakers_off.has(a.speakers[i].id)
  require b.speakers == a.speakers[..i] + a.speakers[i + 1..]
  require b.pews == a.pews and share_pulpit_and_rules(a, b)
  claim propose(a, service) == propose(b, service)

  only_what_is_used_matters(a, service, b, service)
}

// Likewise, a pew that's empty might as well be carried out.
pub proof fn an_empty_pew_might_as_well_be_gone(a: Plan, b: Plan, service: Service, i: Size) {
  require i < a.pews.size and service.pews_empty.has(a.pews[i].id)
  require b.pews == a.pews[..i] + a.pews[i + 1..]
  require b.speakers == a.speakers and share_pulpit_and_rules(a, b)
  claim propose(a, service) == propose(b, service)

  only_what_is_used_matters(a, service, b, service)
}

spec fn with_speaker(plan: Plan, speaker: Speaker) -> Plan {
  var changed = plan
  changed.put_speaker(speaker)
  changed
}

// The page changes a piece by its `put`, so one that's unused can be moved or aimed freely.
pub proof fn an_off_speaker_can_be_changed(plan: Plan, service: Service, speaker: Speaker) {
  require not service.uses_speaker(speaker.id)
  claim propose(with_speaker(plan, speaker), service) == propose(plan, service)

  only_what_is_used_matters(with_speaker(plan, speaker), service, plan, service)
}

spec fn with_pew(plan: Plan, pew: Pew) -> Plan {
  var changed = plan
  changed.put_pew(pew)
  changed
}

pub proof fn an_empty_pew_can_be_changed(plan: Plan, service: Service, pew: Pew) {
  require not service.uses_pew(pew.id)
  claim propose(with_pew(plan, pew), service) == propose(plan, service)

  only_what_is_used_matters(with_pew(plan, pew), service, plan, service)
}
