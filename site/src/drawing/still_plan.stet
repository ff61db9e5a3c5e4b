// A plan that's only to be looked at, for paper. It has no beams, which would waste ink.
import ../rules/channels { Channel }
import ../rules/plan { Plan }
import ../rules/survey { Survey }
import ./floor { Walls }
import ./pews { PewShape }
import ./shapes { symbol_scale, view_box }
import ./sources { PulpitShape, SpeakerShape }

pub view StillPlan(plan: Plan, channels: [Channel], seats: Survey) {
  live scale = symbol_scale(plan.room)

  <svg class="still-plan" viewBox={view_box(plan.room)} role="img" aria-label="The hall from above">
    <Walls room={plan.room}/>
    for pew in plan.pews { <PewShape pew={pew} seats={seats.seats_of(pew.id)}/> }
    <PulpitShape pulpit={plan.pulpit} scale={@scale}/>
    for channel in channels key channel.number { <SpeakerShape channel={channel} scale={@scale}/> }
  </svg>
}
