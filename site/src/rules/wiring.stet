// Which speakers share an output of the sound desk. It goes by their outputs' names alone.
import ./hall { Speaker }

// A speaker whose output has no name shares it with nobody.
pub fn share_output(a: Speaker, b: Speaker) -> Bool {
  claim result
    == (a.output_name() != "" and a.output_name().lower_ascii() == b.output_name().lower_ascii())

  name = a.output_name()
  name != "" and name.lower_ascii() == b.output_name().lower_ascii()
}

// The position of the first speaker on the same output as speaker `i`, which may be `i` itself.
pub fn first_on_output(speakers: [Speaker], i: Size) -> Size {
  require i < speakers.size
  claim result == i or (result < i and share_output(speakers[result], speakers[i]))
  claim every j in 0..result { not share_output(speakers[j], speakers[i]) }

  speakers[..i].find_where(earlier => share_output(earlier, speakers[i])) else i
}

proof fn sharers_have_one_first(speakers: [Speaker], i: Size, j: Size) {
  require i < speakers.size and j < speakers.size
  claim (first_on_output(speakers, i) == first_on_output(speakers, j))
    == (i == j or share_output(speakers[i], speakers[j]))
}

// The positions of the speakers on each output. Outputs come in the order of their first speakers.
pub fn outputs(speakers: [Speaker]) -> List<List<Int>> {
  claim every output in result {
    output.size > 0 and every i in output { 0 <= i < speakers.size }
  }

  // Each speaker is on some output, with just those that share it.
  claim every i in 0..speakers.size {
    any output in result { output.has(i) }
  }

  claim every output in result {
    every i in output {
      every j in 0..speakers.size {
        output.has(j) == (i == j or share_output(speakers[i], speakers[j]))
      }
    }
  }

  positions = List.filled_by(speakers.size, i => i)
  firsts = positions.map(i => first_on_output(speakers, i))
  prove every i in 0..speakers.size {
    every j in 0..speakers.size {
      (firsts[i] == firsts[j]) == (i == j or share_output(speakers[i], speakers[j]))
    }
  } by {
    sharers_have_one_first(speakers, i, j)
  }

  leaders = positions.filter(i => firsts[i] == i)
  prove every i in 0..speakers.size { leaders.has(firsts[i]) }
  found = leaders.map(first => positions.filter(i => firsts[i] == first))
  prove every i in 0..speakers.size { leaders.find(firsts[i]) is some(k) and found[k].has(i) }
  found
}

pub fn has_sharing(speakers: [Speaker]) -> Bool { outputs(speakers).size < speakers.size }

// The name of this speaker's output, as the first speaker on it spells it.
pub fn shown_output(speakers: [Speaker], speaker: Speaker) -> Text {
  speakers.first_where(other => share_output(other, speaker))?.output_name() else ""
}

pub fn output_names(speakers: [Speaker]) -> List<Text> {
  outputs(speakers).map(output => "{speakers[output[0]].output_name()}").filter(name => name != "")
}
