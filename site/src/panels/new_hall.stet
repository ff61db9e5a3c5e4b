// Lays out a hall from a few measurements.
import unicode
import widgets/dialog
import ../rules/hall { Name, Room, SeatCount, max_name_letters }
import ../rules/layouts { Blocks, Misfit, Rows, Seating, lay_out }
import ../rules/plan { Plan, max_pews }
import ../state/replacing

type Meters = Decimal(2)

type Entries {
  name: Text = "",
  depth: Meters? = 24,
  width: Meters? = 12,
  rows: Int? = 15,
  blocks: Int? = 2,
  seats: Int? = 6,
}

type Problem { message: Text }

fn Entries.plan(self) -> Plan {
  name = Name.of(unicode.trim(@name)) else fail Problem { message: "Give the church a name." }
  room = @room() else fail Problem { message: "Each side of the hall has to be from 8 to 80 m." }
  seating = Seating {
    rows: Rows.of(@rows else 0) else fail Problem { message: "There can be 1 to 50 rows." },
    blocks: Blocks.of(@blocks else 0) else fail Problem { message: "A row can have 1 to 4 pews." },
    seats: SeatCount.of(@seats else 0)
      else fail Problem { message: "A pew can have 1 to 12 seats." },
  }

  if seating.misfit(room) is some(misfit) { fail Problem { message: describe(misfit) } }
  lay_out(name, room, seating)
}

fn Entries.room(self) -> Room? {
  Room { depth: try hall.Side.of((try @depth).units), width: try hall.Side.of((try @width).units) }
}

fn describe(misfit: Misfit) -> Text {
  match misfit {
    :too_deep => "That many rows don't fit. They begin 6 m from the front wall, and are 1 m apart."
    :too_wide => "A row doesn't fit across the hall. A seat takes 55 cm, and an aisle 1.2 m."
    :too_many_pews => "A plan can have up to {max_pews} pews."
  }
}

pub view NewHallDialog(on.close) {
  var entries = Entries {}
  var problem: Text? = none

  fn submit() {
    plan = @entries.plan() catch refusal {
      @problem = refusal.message
      return
    }

    if await replacing.offer(plan) { await on.close() }
  }

  <dialog.Dialog aria-label="New hall" on.close={on.close()}>
    <form on.submit={await submit()}>
      <h2>"Start a new hall"</h2>
      <p class="muted">
        "You get rows of pews and a pair of speakers, and can move them all afterward."
      </p>
      <div class="fields">
        <label class="whole-row">
          "Name of the church"
          <input autofocus maxlength={max_name_letters} value={edit @entries.name}/>
        </label>
        <label>
          "Front to back, in m" <input inputmode="decimal" value={edit @entries.depth}/>
        </label>
        <label>"Side to side, in m" <input inputmode="decimal" value={edit @entries.width}/></label>
        <label>"Rows" <input inputmode="numeric" value={edit @entries.rows}/></label>
        <label>"Pews in a row" <input inputmode="numeric" value={edit @entries.blocks}/></label>
        <label>"Seats in a pew" <input inputmode="numeric" value={edit @entries.seats}/></label>
      </div>
      if @problem is some(message) { <p class="alert danger" role="alert">{message}</p> }
      <footer>
        <button type="button" on.click={on.close()}>"Cancel"</button>
        <button class="primary">"Lay it out"</button>
      </footer>
    </form>
  </dialog.Dialog>
}
