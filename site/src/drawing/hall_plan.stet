// The plan of the hall, as it is for the service that's showing.
import extra/zoomable { Zoomable }
import ../state/session
import ../state/store
import ./floor { Floor }
import ./pews { PewShape }
import ./shapes { symbol_scale, view_box }
import ./sources { Beam, BeamFade, PulpitShape, SpeakerShape }

pub view HallPlan() {
  live room = store.plan.room
  live scale = symbol_scale(@room)

  <Zoomable label="Hall plan" fills={true} most={5.0}>
    <svg id="plan" viewBox={view_box(@room)} role="group" aria-label="The hall from above">
      <BeamFade/>
      <clipPath id="walls"><rect width={@room.depth} height={@room.width}/></clipPath>
      <Floor room={@room}/>
      <g clip-path="url(#walls)">
        for speaker in session.scene.speakers { <Beam speaker={speaker}/> }
      </g>
      for pew in store.plan.pews {
        <PewShape pew={pew} seats={session.seats.seats_of(pew.id)} aria-label="Pew {pew.name}"/>
      }
      <PulpitShape pulpit={store.plan.pulpit} scale={@scale} aria-label="Pulpit"/>
      for i, speaker in store.plan.speakers {
        <SpeakerShape
          place={speaker.place}
          number={i + 1}
          is_on={session.service.uses_speaker(speaker.id)}
          scale={@scale}
          aria-label="Speaker {speaker.name}"
        />
      }
    </svg>
  </Zoomable>
}
