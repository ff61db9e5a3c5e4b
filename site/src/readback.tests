// The rules are proved as far as the desk's rows and the survey. These tests cover the rest of the
// way, to the screen and the paper.
import test_tabs { BrowserTab, css }
import ./rules/channels { ListedSpeaker, channels, listed_speakers }
import ./rules/desk { without_delays }
import ./rules/plan { Plan, Service }
import ./rules/proposal { propose, scene_of }
import ./rules/scene { Verdict }
import ./rules/survey { Survey, survey }
import ./rules/wiring { has_sharing }
import ./testing/driving { open_plan, table_rows }
import ./testing/sample_plans { drawn_plan, wired }

with test_tabs

// A page takes far longer to open than a rule does to run, so the same few halls are drawn each
// time.
const halls = 12

test "the drawn halls have every kind of mark, an empty pew and a speaker that's off" {
  plans = List.filled_by(halls, seed => drawn_plan(seed))
  expect plans.any(
    plan => plan.services.all(it => it.speakers_off.size > 0 and it.pews_empty.size > 0)
  )

  surveys = plans.flat_map(plan => plan.services.map(service => seats_at(plan, service)))
  expect Verdict.all.all(verdict => surveys.any(seats => seats.count(verdict) > 0))
}

fn seats_at(plan: Plan, service: Service) -> Survey {
  survey(scene_of(plan, service), propose(plan, service))
}

fn expect_settings(tab: BrowserTab, within: Str, plan: Plan, service: Service) {
  speakers = listed_speakers(channels(plan, service, propose(plan, service)), plan.desk)
  if has_sharing(plan.speakers) { return expect_shared_rows(tab, within, speakers) }

  expect tab.texts(css("{within} .channel"))
    == speakers.map(listed => "{listed.number} {listed.name}")
  expect tab.texts(css("{within} td.delay")) == speakers.map(listed => listed.delay)
  expect tab.texts(css("{within} td.level")) == speakers.map(listed => listed.level)
}

// Horns 0 and 2 are on one output, and horns 1 and 3 on another.
fn expect_shared_rows(tab: BrowserTab, within: Str, speakers: [ListedSpeaker]) {
  shown = table_rows(tab, within: within)
  expect tab.texts(css("{within} .output-name")) == ["Even", "Odd"]
  for i, listed in speakers {
    expect shown[i % 2].contains("{listed.number} {listed.name}")
    if listed.is_on or not speakers[(i + 2) % 4].is_on {
      expect shown[i % 2].ends_with(" | {listed.delay} | {listed.level}")
    }
  }
}

// `find_pew` gives the selector for the drawing of one of the plan's pews.
fn expect_marks(tab: BrowserTab, plan: Plan, seats: Survey, find_pew: fn(Int) -> Text) {
  for i, pew in plan.pews {
    drawn = find_pew(i)
    expect tab.count(css("{drawn} .seat")) == seats.seats_of(pew.id).size
    for seat, report in seats.seats_of(pew.id) {
      mark = css("{drawn} g:nth-of-type({seat + 1}) > .seat")
      expect tab.attribute(mark, "data-verdict") == report.verdict.name
    }
  }
}

fn expect_screen(tab: BrowserTab, plan: Plan, service: Service) {
  (scene, proposal) = (scene_of(plan, service), propose(plan, service))
  for (button, heard) in [("With delays", proposal), ("Without delays", without_delays(proposal))] {
    tab.click(button)
    expect_settings(tab, "#desk", plan, service)
    expect_marks(tab, plan, survey(scene, heard), i => "[aria-label='Pew {plan.pews[i].name}']")
  }
}

fn expect_sheets(tab: BrowserTab, plan: Plan) {
  tab.click("Print settings")
  for i, service in plan.services {
    sheet = ".sheet:nth-of-type({i + 1})"
    expect_settings(tab, sheet, plan, service)

    // The drawing's first group is its ruler.
    seats = seats_at(plan, service)
    expect_marks(tab, plan, seats, pew => "{sheet} .still-plan > g:nth-of-type({pew + 2})")
  }

  tab.click("Close")
}

test "in drawn halls, shared or not, the screen and the sheets have each service's settings and marks" {
  set_time_limit(120s)
  drawn = drawn_plan(each(0..halls))
  plan = each(drawn, wired(drawn, ["Even", "Odd", "even", "ODD"]))
  tab = open_plan(plan)
  for service in plan.services {
    tab.click(service.name)
    expect_screen(tab, plan, service)

    // The screen is now without delays, which the sheets mustn't follow.
    expect_sheets(tab, plan)
  }
}
