import ../testing/sample_plans { dawn_with_all_on, drawn_plan, made_undelayable, wired }
import ./hall { Place }
import ./layouts { example }
import ./proposal { propose }

fn notes_at(plan: Plan, service: Service) -> List<Text> {
  wiring_advice(plan, service, propose(plan, service))
}

test "every speaker that holds its output at no delay is named" {
  plan = made_undelayable(wired(example(), ["", "", "Sides", "Sides", "Sides", "Sides"]), [2, 3, 5])
  expect notes_at(plan, plan.services[0])
    == ["Sides gets no delay, because Middle left, Middle right and Rear right can't be delayed."]
}

test "a speaker that can't be delayed isn't blamed while it's off, or alone on its output" {
  plan = made_undelayable(wired(example(), ["Main", "Main", "", "", "Rear", "Rear"]), [4])
  var service = copy plan.services[0]
  service.set_speaker(each(5, 6), false)
  expect notes_at(plan, service) == []
}

test "speakers that face nobody are said to keep playing only if another on their output faces someone" {
  plan = wired(dawn_with_all_on(), ["Left", "", "Left", "Right", "Left", "Right"])
  expect notes_at(plan, plan.services[1])
    == ["Middle left and Rear left face nobody, but keep playing because they share Left."]
}

test "nor if their output is turned right down for being short of delay" {
  var plan = made_undelayable(wired(example(), ["", "", "", "", "Rear", "Rear"]), [4, 5])
  place = Place { x: 3000, y: 650 }
  _ = plan.add_speaker(Speaker { id: 0, name: "Porch", place, output: "Rear" })
  playing = propose(plan, plan.services[0])
  expect wiring_advice(plan, plan.services[0], playing).last()
    == "Porch faces nobody, but keeps playing because it shares Rear."

  lowered = playing[..4] + List.filled(3, plan.desk.right_down())
  expect wiring_advice(plan, plan.services[0], lowered).last()
    == "Rear gets no delay, because Rear left and Rear right can't be delayed."
}

test "an output is spelled as its first speaker has it, even while that one is off" {
  plan = made_undelayable(wired(example(), ["", "", "", "AUX", "aux", "Aux"]), [5])
  var service = copy plan.services[0]
  service.set_speaker(4, false)
  expect notes_at(plan, service).last() == "AUX gets no delay, because Rear right can't be delayed."
}

test "in any hall, both counts are given just when taking the names away would mark fewer seats" (
  seed: u32,
) {
  set_time_limit(120s)
  (apart, shared) = (drawn_plan(seed), wired(drawn_plan(seed), ["A", "A", "A", ""]))
  service = apart.services[0]
  [own, common] = [apart, shared].map(
    plan => survey(scene_of(plan, service), propose(plan, service)).marked_count()
  ) else panic("there are two plans")

  counts = notes_at(shared, service).filter(note => note.starts_with("With every speaker"))
  expect counts.size == if own < common { 1 } else { 0 }
  expect counts.all(note => note.contains(", {own} seat") and note.ends_with(" of {common}."))
}
