// What makes the drawing something to take hold of.
import ../rules/edits { Piece }
import ../rules/hall { Speaker }
import ../state/gestures { Grip }
import ../state/session
import ./shapes { arc, placement }

// The plan's <svg> follows the drag. The empty on.pointermove keeps the pointer's events coming
// when it leaves the piece.
pub view Movable(piece: Piece, label: Str, children: view()) {
  <g
    class="piece"
    class.fillable={gestures.tool == :fill and piece is :pew(_)}
    role="button"
    tabindex="0"
    aria-label={label}
    aria-pressed={session.selection == piece}
    on.pointerdown={gestures.grab(event, piece, :body)}
    on.pointermove={}
    on.dblclick={event.stop_propagation()}
    on.keydown={gestures.nudge(event, piece)}
    on.keydown.enter={gestures.activate(piece)}
    on.keydown.space.prevent={gestures.activate(piece)}
  >
    children()
  </g>
}

// The knobs of the selected speaker: one to aim it, and one on each edge of its beam.
pub view SpeakerHandles(speaker: Speaker, scale: F64) {
  live reach = (260.0 * scale).round()
  live half = F64(speaker.spread) / 2.0

  <g transform={placement(speaker.place)} aria-hidden="true">
    <path
      class="outline"
      d="{arc(speaker.spread, @reach)} M {60.0 * scale} 0 H {1.5 * @reach}"
      stroke-width={5.0 * scale}
    />
    <Knob speaker={speaker.id} grip={:aim} angle={0.0} distance={1.5 * @reach} scale={scale}/>
    for side in [-1, 1] {
      <Knob
        speaker={speaker.id}
        grip={:edge}
        angle={F64(side) * @half}
        distance={@reach}
        scale={scale}
      />
    }
  </g>
}

view Knob(speaker: Int, grip: Grip, angle: F64, distance: F64, scale: F64) {
  <g
    class="knob"
    data-grip={grip}
    transform="rotate({angle}) translate({distance} 0) scale({scale})"
    on.pointerdown={gestures.grab(event, :speaker(speaker), grip)}
    on.pointermove={}
  >
    <circle class="target" r="52"/>
    if grip == :aim {
      <circle class="face" r="32"/>
      <path class="arrow" d="M -14 0 H 14 M 2 -13 L 15 0 L 2 13"/>
    } else {
      <circle class="face" r="20"/>
    }
  </g>
}
