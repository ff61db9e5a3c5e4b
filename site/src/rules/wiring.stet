// Which speakers share an output of the sound desk. It goes by their outputs' names alone.
import ./hall { Speaker }

// A speaker whose output has no name shares it with nobody.
pub fn share_output(a: Speaker, b: Speaker) -> Bool {
  claim result
    == (a.output_name() != "" and a.output_name().lower_ascii() == b.output_name().lower_ascii())

  name = a.output_name()
  name != "" and name.lower_ascii() == b.output_name().lower_ascii()
}

// The position of the first speaker on the same output as speaker `i`, which may be `i` itself.
pub fn first_on_output(speakers: [Speaker], i: Size) -> Size {
  require i < speakers.size

  speakers[..i].find_where(earlier => share_output(earlier, speakers[i])) else i
}

// The positions of the speakers on each output. Outputs come in the order of their first speakers.
pub fn outputs(speakers: [Speaker]) -> List<List<Int>> {
  positions = List.filled_by(speakers.size, i => i)
  firsts = positions.map(i => first_on_output(speakers, i))
  positions.filter(i => firsts[i] == i).map(first => positions.filter(i => firsts[i] == first))
}

pub fn has_sharing(speakers: [Speaker]) -> Bool { outputs(speakers).size < speakers.size }

// The name of this speaker's output, as the first speaker on it spells it.
pub fn shown_output(speakers: [Speaker], speaker: Speaker) -> Text {
  speakers.first_where(other => share_output(other, speaker))?.output_name() else ""
}

pub fn output_names(speakers: [Speaker]) -> List<Text> {
  outputs(speakers).map(output => "{speakers[output[0]].output_name()}").filter(name => name != "")
}
