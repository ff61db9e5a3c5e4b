import test_tabs { BrowserTab, css, open_tab }
import ../rules/hall { Pew, Place, Speaker }
import ../rules/layouts { example }
import ../rules/plan { Service }
import ../testing/driving {
  delays, enter, enter_for, headline, levels, notes, on_both_sides, open_plan, toggle_part,
}
import ../testing/sample_plans {
  corridor, dawn_with_all_on, incurable_corridor, made_undelayable, rear_pair_on_link, wired,
}

with test_tabs

fn settings(tab: BrowserTab) -> List<Text> {
  (times, trims) = (delays(tab), levels(tab))
  List.filled_by(times.size, i => "{times[i]} {trims[i]}")
}

fn unnoticed(names: [Str]) -> List<Text> {
  names.map(name => "{name} isn't noticed at any seat in use, so it could be switched off.")
}

test "a hall that's clear needs no advice, even while it's shown without delays" {
  tab = open_plan(corridor())
  tab.click("Without delays")
  expect notes(tab) == []
}

test "a speaker that's left on behind the congregation is turned down, and pointed out" {
  tab = open_tab("/")
  tab.click("Dawn prayer")
  tab.click("Rear left is on")
  expect notes(tab) == ["Rear left isn't noticed at any seat in use, so it could be switched off."]
  expect tab.is_visible("One voice at all 70 seats")
}

test "an echo that remains is traced to its source, and to what the equipment lacks" {
  tab = open_plan(incurable_corridor())
  expect notes(tab) == [
    "Main is the echo at 3 seats. Try aiming it away from them, or narrowing its spread.",
    "Fill would need about 68 ms, which is more delay than it can be given.",
  ]
  expect tab.is_visible("Delays don't bring that number down.")
}

test "a speaker that's too weak for its seats is pointed out" {
  var plan = incurable_corridor()
  plan.desk.longest_delay = 200_000
  plan.remove_speaker(1)
  expect notes(open_plan(plan))
    == ["Fill is turned all the way up. A speaker closer to its seats would help."]
}

test "speakers that face empty pews are turned right down and named, but stay switched on" {
  tab = open_tab("/")
  tab.click("Dawn prayer")
  names = ["Middle left", "Middle right", "Rear left", "Rear right"]
  for name in names { tab.click("{name} is on") }

  expect settings(tab) == on_both_sides(["10.0 ms −8.5 dB", "0.0 ms −40.0 dB", "0.0 ms −40.0 dB"])
  expect notes(tab) == unnoticed(names)
  expect headline(tab) == "One voice at all 70 seats"
  expect names.all(name => tab.is_checked("{name} is on"))
}

test "right down is the lowest level that the desk's steps allow" {
  var plan = dawn_with_all_on()
  plan.desk.level_step = 30
  tab = open_plan(plan)
  tab.click("Dawn prayer")
  expect settings(tab) == on_both_sides(["10.0 ms −9.0 dB", "0.0 ms −39.0 dB", "0.0 ms −39.0 dB"])
  expect headline(tab) == "One voice at all 70 seats"
}

test "with thirteen rows in use, only the rear pair is turned down" {
  tab = open_plan(dawn_with_all_on(rows: 13))
  tab.click("Dawn prayer")
  expect settings(tab) == on_both_sides(["10.0 ms −8.0 dB", "34.5 ms −7.0 dB", "0.0 ms −40.0 dB"])
  expect notes(tab) == unnoticed(["Rear left", "Rear right"])
  expect headline(tab) == "One voice at all 182 seats"
}

test "nothing is turned down where each speaker that's on faces someone" {
  tab = open_tab("/")
  expect settings(tab) == on_both_sides(["10.0 ms −2.0 dB", "34.5 ms −1.0 dB", "57.0 ms −1.0 dB"])

  tab.click("Dawn prayer")
  expect settings(tab) == on_both_sides(["10.0 ms −8.5 dB", "– Off", "– Off"])
}

test "a speaker that faces nobody stays up if a seat would be too quiet without it" {
  var plan = corridor()
  plan.remove_speaker(1)
  place = Place { x: 2000, y: 500, angle: 50 }
  plan.put_speaker(Speaker { ..plan.speakers[0], place, strength: 900 })
  tab = open_plan(plan)
  expect settings(tab) == ["68.5 ms +5.5 dB"] and notes(tab) == []
  expect headline(tab) == "One voice at the only seat"
}

test "a speaker that's turned down is named even if it can still be heard" {
  // Fill has its back to the chair, a meter away, and reaches it at 110 − 20 − 40 = 50 dB.
  var plan = corridor()
  plan.put_pew(Pew { ..plan.pews[0], place: Place { x: 500, y: 500 } })
  plan.put_service(Service { ..plan.services[0], target: 550 })
  plan.put_speaker(Speaker { ..plan.speakers[1], place: Place { x: 600, y: 500 }, strength: 1100 })
  tab = open_plan(plan)
  expect levels(tab) == ["−30.0 dB", "−40.0 dB"]
  expect notes(tab)
    == ["Fill faces no seat in use and is turned right down, so it could be switched off."]

  tab.click("Fill is on")
  expect levels(tab) == ["−30.0 dB", "Off"] and notes(tab) == []
}

test "with no seat in use, every speaker faces nobody" {
  var plan = corridor()
  plan.remove_pew(1)
  tab = open_plan(plan)
  expect settings(tab) == ["0.0 ms −40.0 dB", "0.0 ms −40.0 dB"]
  expect notes(tab) == unnoticed(["Main", "Fill"])
}

test "a speaker that's too faint to notice isn't called spare if a seat needs its share" {
  // All the way up, Main reaches the chair at 61.0 dB and Fill at 57.5, which make 62.6 dB.
  var plan = corridor()
  plan.rule.margin = 30
  plan.put_speaker(Speaker { ..plan.speakers[0], strength: 805 })
  plan.put_speaker(Speaker { ..plan.speakers[1], strength: 675 })
  tab = open_plan(plan)
  expect headline(tab) == "One voice at the only seat"
  expect notes(tab) == ["Main", "Fill"].map(
    name => "{name} is turned all the way up. A speaker closer to its seats would help."
  )

  tab.click("Fill is on")
  expect headline(tab) == "No echo, but 1 seat is too quiet or too loud"
}

fn needs_more(name: Str, milliseconds: Int) -> Text {
  "{name} would need about {milliseconds} ms, which is more delay than it can be given."
}

fn short_and_spare(name: Str, milliseconds: Int) -> Text {
  "{needs_more(name, milliseconds)} It isn't noticed at any seat in use, so it could be switched off."
}

test "a rear pair that can't be delayed is turned right down, and the rest clear the hall" {
  tab = open_tab("/")
  rear = ["Rear left", "Rear right"]
  for name in rear {
    tab.click(name)
    tab.click("Can be delayed")
  }

  expect settings(tab) == on_both_sides(["10.0 ms −1.5 dB", "34.5 ms +2.0 dB", "0.0 ms −40.0 dB"])
  expect headline(tab) == "One voice at all 322 seats"
  expect rear.all(name => tab.is_checked("{name} is on"))
  expect notes(tab) == rear.map(name => short_and_spare(name, 57))

  tab.click("Dawn prayer")
  expect settings(tab) == on_both_sides(["10.0 ms −8.5 dB", "– Off", "– Off"])
}

test "so is a middle pair" {
  tab = open_plan(made_undelayable(example(), [2, 3]))
  expect settings(tab) == on_both_sides(["10.0 ms 0.0 dB", "0.0 ms −40.0 dB", "57.0 ms −0.5 dB"])
  expect headline(tab) == "One voice at all 322 seats"
}

test "so is a pair that the desk's longest delay is far too short for" {
  var plan = example()
  plan.desk.longest_delay = 10_000
  tab = open_plan(plan)
  expect settings(tab) == on_both_sides(["7.0 ms −1.5 dB", "10.0 ms +2.0 dB", "0.0 ms −40.0 dB"])
  expect headline(tab) == "One voice at all 322 seats"
}

test "a speaker that's short of delay stays up if every seat is clear, but its need is given" {
  tab = open_plan(made_undelayable(example(), [4]))
  expect settings(tab)[4..] == ["0.0 ms −19.0 dB", "57.0 ms −19.0 dB"]
  expect headline(tab) == "One voice at all 322 seats"
  expect notes(tab) == [short_and_spare("Rear left", 57)] + unnoticed(["Rear right"])
}

test "a front pair that can't be delayed isn't short of delay" {
  tab = open_plan(made_undelayable(example(), [0, 1]))
  expect delays(tab) == on_both_sides(["0.0 ms", "34.5 ms", "54.0 ms"]) and notes(tab) == []
}

test "both rules for turning down can apply at once, and the advice goes in the speakers' order" {
  set_time_limit(120s)
  tab = open_plan(made_undelayable(example(), [4, 5]))
  enter_for(tab, "Direction", "-90", ["Middle left"])
  (front, down) = ("10.0 ms 0.0 dB", "0.0 ms −40.0 dB")
  expect settings(tab) == [front, front, down, "34.5 ms +3.0 dB", down, down]
  expect headline(tab) == "One voice at all 322 seats"
  expect notes(tab)
    == unnoticed(["Middle left"])
      + ["Rear left", "Rear right"].map(name => short_and_spare(name, 57))
}

test "the preacher's own voice is named as the echo, ahead of the speakers that come too early" {
  set_time_limit(120s)
  tab = open_tab("/")
  for name in ["Front left", "Front right"] { tab.click("{name} is on") }
  toggle_part(tab, "Your equipment")
  enter(tab, "Longest delay", "0")
  tab.press_in("Pulpit", "enter")
  enter(tab, "Voice at 1 m", "85")
  expect levels(tab) == on_both_sides(["Off", "+3.0 dB", "+5.0 dB"])
  expect tab.texts(css(".legend li")) == ["Clear 278", "Echo 40", "Too quiet 0", "Too loud 4"]
  expect notes(tab) == [
    "The preacher's own voice is the echo at 34 seats, because a speaker gets there too early.",
    needs_more("Middle left", 34),
    needs_more("Middle right", 34),
    needs_more("Rear left", 57),
    needs_more("Rear right", 57),
  ]
}

test "one setting for the four side speakers clears every seat" {
  tab = open_plan(wired(example(), ["Main", "Main", "Sides", "Sides", "Sides", "Sides"]))
  expect headline(tab) == "One voice at all 322 seats" and delays(tab).size == 2
  expect notes(tab) == []
}

test "all six speakers on one output have one setting, and the advice says what that costs" {
  tab = open_plan(wired(example(), List.filled(6, "Amp")))
  expect delays(tab).size == 1 and levels(tab).size == 1
  expect tab.texts(css(".legend li"))[0] == "Clear 162"
  expect notes(tab)[0]
    == "With every speaker on its own output, 0 seats would be marked in place of 160."
}

test "a built-in delay is allowed for at every service" {
  tab = open_tab("/")
  enter_for(tab, "Built-in delay", "4", ["Front left", "Front right"])
  expect delays(tab) == on_both_sides(["6.0 ms", "34.5 ms", "57.0 ms"])
  expect levels(tab) == on_both_sides(["−2.0 dB", "−1.0 dB", "−1.0 dB"])
  expect headline(tab) == "One voice at all 322 seats"

  tab.click("Dawn prayer")
  expect delays(tab) == on_both_sides(["6.0 ms", "–", "–"])
  expect levels(tab) == on_both_sides(["−8.5 dB", "Off", "Off"])
  expect headline(tab) == "One voice at all 70 seats"
}

test "an echo that a built-in delay causes is blamed on that, and not on a speaker that waits" {
  tab = open_tab("/")
  tab.click("Dawn prayer")
  enter_for(tab, "Built-in delay", "30", ["Front right"])
  expect delays(tab)[..2] == ["26.0 ms", "0.0 ms"] and levels(tab)[..2] == ["−4.0 dB", "−4.0 dB"]
  expect notes(tab) == [
    "Front right (30.0 ms) has a built-in delay that's longer than it should wait. 2 seats have an echo, where 0 would without it. Try a quicker link or processor.",
  ]

  enter_for(tab, "Built-in delay", "30", ["Front left"])
  expect notes(tab) == [
    "Front left (30.0 ms) and Front right (30.0 ms) have built-in delays that are longer than they should wait. 2 seats have an echo, where 0 would without them. Try a quicker link or processor.",
  ]

  tab.click("Sunday worship")
  expect headline(tab) == "One voice at all 322 seats" and notes(tab) == []
}

test "a built-in delay that's shorter than its speaker should wait isn't blamed" {
  var plan = rear_pair_on_link()
  plan.rule.gap = 10_000
  tab = open_plan(plan)
  expect headline(tab) == "An echo at 8 of 322 seats"
  expect notes(tab)
    == ["Front left is the echo at 4 seats. Try aiming it away from them, or narrowing its spread."]
}
