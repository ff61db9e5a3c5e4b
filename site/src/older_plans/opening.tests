// Opens the example church as earlier versions of the page saved it.
import json
import test_tabs { BrowserTab, css, role }
import ../rules/layouts { example }
import ../rules/plan { read_plan }
import ../rules/wiring { output_names }
import ../testing/driving { delays, levels, on_both_sides, open, open_plan, saved }
import ../testing/sample_plans { rear_pair_on_link, wired }

const before_outputs: Str = embed "example_before_outputs.json"
const before_built_in_delays: Str = embed "example_before_built_in_delays.json"

fn open_by_file_or_storage(tab: BrowserTab, contents: Str) {
  if each(true, false) {
    open(tab, contents)
    tab.click("Replace")
  } else {
    tab.store(:local, "plan", contents)
    tab.reload()
  }
}

test "a file from before outputs had names opens with none, and a new one keeps them" {
  expect read_plan(before_outputs) == example() and output_names(example().speakers) == []

  plan = wired(example(), ["Main", "main", "", "옆"])
  expect read_plan(json.encode(plan)) == plan
}

test "a plan from before outputs had names opens with every Output blank, and its old settings"
    with test_tabs {
  tab = open_plan(wired(example(), ["Main", "Main"]))
  open_by_file_or_storage(tab, before_outputs)
  expect not tab.is_visible(role(:alert)) and saved(tab) == example()
  expect delays(tab) == ["10.0 ms", "10.0 ms", "34.5 ms", "34.5 ms", "57.0 ms", "57.0 ms"]
  expect levels(tab) == ["−2.0 dB", "−2.0 dB", "−1.0 dB", "−1.0 dB", "−1.0 dB", "−1.0 dB"]
  for speaker in example().speakers {
    tab.click(speaker.name)
    expect tab.value("Output") == ""
  }
}

test "a plan from before built-in delays opens with all of them 0, and its old settings"
    with test_tabs {
  tab = open_plan(rear_pair_on_link())
  open_by_file_or_storage(tab, before_built_in_delays)
  expect not tab.is_visible(role(:alert)) and saved(tab) == example()
  expect delays(tab) == on_both_sides(["10.0 ms", "34.5 ms", "57.0 ms"])
  for speaker in example().speakers {
    tab.click(speaker.name)
    expect tab.value("Built-in delay") == "0"
  }

  tab.click("Print settings")
  expect tab.texts(css(".sheet .allowance")) == [] and tab.count(css(".sheet")) == 2
}
