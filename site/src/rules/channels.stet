// Pairs each of the plan's speakers with its setting, for the tables and the labels.
import fields
import ./desk { Desk, Setting, can_be_set, reads_as_delay, reads_as_trim, trim_text }
import ./hall { Speaker }
import ./plan { Plan, Service }
import ./proposal { propose, scene_of }
import ./scene { position_in_filter }
import ./wiring { outputs, share_output }

// A speaker keeps its number at every service. It has no setting while it's off.
pub data Channel { number: Int, speaker: Speaker, setting: Setting? }

spec fn on_before(plan: Plan, service: Service, i: Int) -> Int {
  plan.speakers[..i].count(earlier => service.uses_speaker(earlier.id))
}

// `settings` has one for each speaker that's on, as a proposal does.
pub fn channels(plan: Plan, service: Service, settings: [Setting]) -> List<Channel> {
  require settings.size == plan.speakers.count(speaker => service.uses_speaker(speaker.id))
  claim result.size == plan.speakers.size
  claim every i, channel in result {
    channel.number == i + 1
      and channel.speaker == plan.speakers[i]
      and (channel.setting is not none) == service.uses_speaker(channel.speaker.id)
  }

  claim result.filter_map(channel => channel.setting) == settings
  claim every i, channel in result {
    if channel.setting is some(setting) { setting == settings[on_before(plan, service, i)] }
  }

  var found = List<Channel>(), used = 0
  for i, speaker in plan.speakers {
    invariant used == on_before(plan, service, i)
    invariant found.filter_map(channel => channel.setting) == settings[..used]

    is_on = service.uses_speaker(speaker.id)
    found.push(Channel {
      number: i + 1,
      speaker,
      setting: if is_on { settings[used] } else { none },
    })

    if is_on { used += 1 }
  }

  found
}

// One speaker within an OutputRow, in the words that a volunteer sets the desk from, on the screen
// and on paper.
pub data ListedSpeaker { id: Int, number: Int, name: Text, is_on: Bool, delay: Text, level: Text }

spec fn ListedSpeaker.reads_as(self, setting: Setting) -> Bool {
  reads_as_delay(@delay.bytes, setting.delay) and reads_as_trim(@level.bytes, setting.trim)
}

pub fn listed_speakers(channels: [Channel], desk: Desk) -> List<ListedSpeaker> {
  claim result.size == channels.size
  claim every i, listed in result {
    Channel { number, speaker, setting } = channels[i]
    listed.id == speaker.id
      and listed.number == number
      and listed.name == speaker.name
      and match setting {
        some(set) => listed.is_on and (set.delay < 0 or listed.reads_as(set))
        none => not listed.is_on and listed.delay == "–" and listed.level == "Off"
      }
  }

  channels.map(channel => ListedSpeaker {
    id: channel.speaker.id,
    number: channel.number,
    name: channel.speaker.name,
    is_on: channel.setting is not none,
    delay: channel.setting.map(setting => desk.delay_text(setting.delay)) else "–",
    level: channel.setting.map(setting => trim_text(setting.trim)) else "Off",
  })
}

// One line of the desk's table. A speaker whose output has no name is alone in its row.
pub data OutputRow {
  name: Text,
  is_on: Bool,
  delay: Text,
  level: Text,
  speakers: List<ListedSpeaker>,
}

pub OutputRow is fields.Fields

spec fn agree_by_output(channels: [Channel]) -> Bool {
  every a in channels {
    every b in channels {
      not share_output(a.speaker, b.speaker)
        or a.setting is none
        or b.setting is none
        or a.setting == b.setting
    }
  }
}

pub fn output_rows(channels: [Channel], desk: Desk) -> List<OutputRow> {
  spec wired = outputs(channels.map(channel => channel.speaker))
  claim result.size == wired.size
  claim every k, row in result {
    row.speakers == wired[k].map(i => listed_speakers(channels, desk)[i])
      and row.name == channels[wired[k][0]].speaker.output_name()
      and row.is_on == any speaker in row.speakers { speaker.is_on }
  }

  claim every row in result { row.is_on or (row.delay == "–" and row.level == "Off") }

  // No speaker that's on is listed under figures other than its own.
  claim if agree_by_output(channels) {
    every row in result {
      every speaker in row.speakers {
        if speaker.is_on { speaker.delay == row.delay and speaker.level == row.level }
      }
    }
  }

  listed = listed_speakers(channels, desk)
  prove every i, a in channels {
    every j, b in channels {
      a.setting != b.setting
        or (listed[i].delay == listed[j].delay and listed[i].level == listed[j].level)
    }
  }

  prove if agree_by_output(channels) {
    every output in wired {
      every i in output {
        every j in output {
          not listed[i].is_on or not listed[j].is_on or channels[i].setting == channels[j].setting
        }
      }
    }
  }

  outputs(channels.map(channel => channel.speaker)).map(output => {
    output_row(channels[output[0]].speaker.output_name(), listed, output)
  })
}

// The speakers that are on all have the same setting, so the first of them speaks for the output.
fn output_row(name: Str, listed: [ListedSpeaker], output: [Int]) -> OutputRow {
  first = listed[output.first_where(i => listed[i].is_on) else output[0]]
  speakers = output.map(i => listed[i])
  OutputRow { name, is_on: first.is_on, delay: first.delay, level: first.level, speakers }
}

// A speaker's row gives the setting that was proposed for that speaker, and not for a neighbor. And
// it can't be read as anything that the equipment lacks.
pub proof fn a_row_gives_its_speakers_proposal(
  plan: Plan,
  service: Service,
  i: Size,
  read: Setting,
) {
  require i < plan.speakers.size and service.uses_speaker(plan.speakers[i].id)

  spec speaker = plan.speakers[i]
  spec position = on_before(plan, service, i)
  claim scene_of(plan, service).speakers[position] == speaker
  claim if propose(plan, service) returns settings {
    if listed_speakers(channels(plan, service, settings), plan.desk) returns listed {
      listed[i].name == speaker.name
        and listed[i].reads_as(settings[position])
        and if listed[i].reads_as(read) {
          can_be_set(plan.desk, read) and (speaker.has_delay or read.delay == 0)
        }
    }
  }

  position_in_filter(plan.speakers, i, it => service.uses_speaker(it.id))
  prove if propose(plan, service) returns settings {
    if listed_speakers(channels(plan, service, settings), plan.desk) returns listed {
      if listed[i].reads_as(read) { read == settings[position] }
    }
  }
}

// So the one delay and level in an output's row are those of every speaker under it that's on.
pub proof fn a_proposal_agrees_by_output(plan: Plan, service: Service) {
  claim if propose(plan, service) returns settings {
    agree_by_output(channels(plan, service, settings))
  }

  prove every i, speaker in plan.speakers {
    if service.uses_speaker(speaker.id) {
      scene_of(plan, service).speakers.get(on_before(plan, service, i)) == speaker
    }
  } by {
    if service.uses_speaker(speaker.id) {
      position_in_filter(plan.speakers, i, it => service.uses_speaker(it.id))
    }
  }
}
