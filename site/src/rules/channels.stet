// Pairs each of the plan's speakers with its setting, for the tables and the labels.
import ./desk { Setting }
import ./hall { Speaker }
import ./plan { Plan, Service }

// A speaker keeps its number at every service. It has no setting while it's off.
pub data Channel { number: Int, speaker: Speaker, setting: Setting? }

// `settings` has one for each speaker that's on, as a proposal does.
pub fn channels(plan: Plan, service: Service, settings: [Setting]) -> List<Channel> {
  require settings.size == plan.speakers.count(speaker => service.uses_speaker(speaker.id))
  claim result.size == plan.speakers.size
  claim every i, channel in result {
    channel.speaker == plan.speakers[i]
      and (channel.setting is not none) == service.uses_speaker(channel.speaker.id)
  }

  claim result.filter_map(channel => channel.setting) == settings

  var found = List<Channel>(), used = 0
  for i, speaker in plan.speakers {
    invariant used == plan.speakers[..i].count(earlier => service.uses_speaker(earlier.id))
    invariant found.filter_map(channel => channel.setting) == settings[..used]

    is_on = service.uses_speaker(speaker.id)
    found.push(Channel {
      number: i + 1,
      speaker,
      setting: if is_on { settings[used] } else { none },
    })

    if is_on { used += 1 }
  }

  found
}
