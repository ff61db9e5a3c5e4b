// The table of settings for the sound desk.
import extra/data_table
import ../rules/channels { Channel, DeskRow, desk_rows }
import ../rules/desk { Desk }

// The rows stay in the order of the desk's channels, so no column sorts.
const columns = [
  data_table.column("name", "Speaker", sortable: false),
  data_table.column("delay", "Delay", sortable: false, numeric: true, cell_class: "delay"),
  data_table.column("level", "Level", sortable: false, numeric: true, cell_class: "level"),
]

// `speaker` draws the first cell of a row, which has controls on the screen and none on paper.
pub view DeskTable(channels: [Channel], desk: Desk, label: Str, speaker: view(DeskRow)) {
  live table = data_table.table(desk_rows(channels, desk), row => "{row.id}", columns)

  <data_table.Table
    table={@table}
    label={label}
    empty="There are no speakers yet."
    cards={false}
    class="desk-table"
  >
    view cell(row, field) {
      match field {
        "name" => speaker(row)
        else => <span class="setting" class.muted={not row.is_on}>
          {@table.cell_text(row, field)}
        </span>
      }
    }
  </data_table.Table>
}

pub view SpeakerNumber(number: Int, is_on: Bool = true) {
  <span class="speaker-number" class.off={not is_on}>"{number}"</span>
}
