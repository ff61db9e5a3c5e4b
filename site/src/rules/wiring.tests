import ../testing/sample_plans { wired }
import ./additions { add_speaker, mirror_speaker }
import ./layouts { example }

fn speakers_on(names: [Str]) -> List<Speaker> { wired(example(), names).speakers[..names.size] }

test "names match whatever the spaces at their ends and the case of A to Z" {
  speakers = speakers_on(["Left", "", "Aux 1", "aux1", " left ", "\u{3000}AUX 1"])
  expect outputs(speakers) == [[0, 4], [1], [2, 5], [3]]
  expect output_names(speakers) == ["Left", "Aux 1", "aux1"]
  expect speakers.map(speaker => shown_output(speakers, speaker))
    == ["Left", "", "Aux 1", "aux1", "Left", "Aux 1"]
}

test "other letters have to match exactly, and blank names never do" {
  speakers = speakers_on(["É", "é", " ", " ", "옆", "옆"])
  expect outputs(speakers) == [[0], [1], [2], [3], [4, 5]]
  expect output_names(speakers) == ["É", "é", "옆"]
  expect outputs([]) == []
}

test "a mirrored twin keeps its original's output, and an added speaker has none" {
  var plan = wired(example(), List.filled(6, "Amp"))
  _ = mirror_speaker(edit plan, copy plan.speakers[4])
  _ = add_speaker(edit plan)
  expect outputs(plan.speakers) == [[0, 1, 2, 3, 4, 5, 6], [7]]
}
