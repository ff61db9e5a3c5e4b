// The plan of the hall, as it is for the service that's showing.
import extra/zoomable { Zoomable }
import ../state/gestures
import ../state/hooks
import ../state/layout
import ../state/listening
import ../state/session
import ../state/store
import ./cables { Cables }
import ./floor { Grid, Walls }
import ./handles { Movable, SpeakerHandles }
import ./pews { PewShape }
import ./rays { Rays }
import ./shapes { symbol_scale, view_box }
import ./sources { Beam, BeamFade, PulpitShape, SpeakerShape }
import ./waves { Waves }

pub view HallPlan() {
  live room = store.plan.room
  live scale = symbol_scale(layout.framed_room)

  <Zoomable label="Hall plan" fills={true} most={5.0}>
    <svg
      id="plan"
      class={hooks.plan}
      viewBox={view_box(layout.framed_room)}
      role="group"
      aria-label="The hall from above"
      on.pointermove={gestures.follow(event)}
      on.pointerup={gestures.release(event)}
      on.pointercancel={gestures.cancel()}
    >
      <BeamFade/>
      <clipPath id="walls"><rect width={@room.depth} height={@room.width}/></clipPath>
      <Walls room={@room}/>
      <Grid room={@room}/>
      <g clip-path="url(#walls)">
        for channel in session.proposed_channels key channel.speaker.id {
          if channel.setting is some(setting) {
            <Beam
              speaker={channel.speaker}
              is_faint={setting.trim == store.plan.desk.right_down().trim}
            />
          }
        }
      </g>
      <Pieces scale={@scale}/>
      <g clip-path="url(#walls)"><Waves scale={@scale}/></g>
      if session.selection is some(:speaker(id)) and store.plan.speaker(id) is some(speaker) {
        <SpeakerHandles speaker={speaker} scale={@scale}/>
      }
    </svg>
  </Zoomable>
}

view Pieces(scale: F64) {
  for pew in store.plan.pews {
    <Movable piece={:pew(pew.id)} label="Pew {pew.name}">
      <PewShape pew={pew} seats={session.seats.seats_of(pew.id)}/>
    </Movable>
  }
  if listening.heard is some(hearing) { <Rays hearing={hearing} scale={scale}/> }
  if session.selection is some(:speaker(id)) and store.plan.speaker(id) is some(speaker) {
    <Cables selected={speaker} speakers={store.plan.speakers} scale={scale}/>
  }
  <Movable piece={:pulpit} label="Pulpit">
    <PulpitShape pulpit={store.plan.pulpit} scale={scale}/>
  </Movable>
  for channel in session.proposed_channels key channel.speaker.id {
    <Movable piece={:speaker(channel.speaker.id)} label="Speaker {channel.speaker.name}">
      <SpeakerShape channel={channel} scale={scale}/>
    </Movable>
  }
}
