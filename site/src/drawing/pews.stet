// A pew, with a mark on each seat for what's heard there.
import ../rules/hall { Pew, pew_depth }
import ../rules/scene { Verdict }
import ../rules/survey { SeatReport }
import ./shapes { placement }

// `seats` is empty if the pew isn't in use.
pub view PewShape(pew: Pew, seats: [SeatReport]) {
  live half_length = F64(pew.length()) / 2.0

  <g class="pew" class.unused={seats.is_empty()} transform={placement(pew.place)}>
    <rect
      class="bench"
      x={-pew_depth / 2}
      y={-@half_length}
      width={pew_depth}
      height={pew.length()}
      rx="10"
    />
    <path class="backrest" d="M {pew_depth / 2} {4.0 - @half_length} V {@half_length - 4.0}"/>
    for seat, report in seats key seat {
      <g transform="translate(-2 {pew.seat_offset(seat)})"><SeatMark verdict={report.verdict}/></g>
    }
    <text class="name" y={-@half_length - 22.0} aria-hidden="true">{pew.name}</text>
  </g>
}

// Each verdict has a shape as well as a color, for the color-blind and for a gray printout.
pub view SeatMark(verdict: Verdict) {
  <g class="seat" data-verdict={verdict}>
    match verdict {
      :clear => <circle r="15"/>
      :echo => <path d="M 0 -25 L 25 0 L 0 25 L -25 0 Z"/>
      :quiet => <circle r="14"/>
      :loud => <path d="M 0 -21 L 21 17 H -21 Z"/>
    }
  </g>
}
