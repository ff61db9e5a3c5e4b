// The table of settings for the sound desk.
import fields
import extra/data_table
import ../rules/channels { Channel }
import ../rules/desk { Desk, trim_text }

pub data DeskRow { id: Int, number: Int, name: Text, is_on: Bool, delay: Text, level: Text }
pub DeskRow is fields.Fields

fn row_of(channel: Channel, desk: Desk) -> DeskRow {
  DeskRow {
    id: channel.speaker.id,
    number: channel.number,
    name: channel.speaker.name,
    is_on: channel.setting is not none,
    delay: channel.setting.map(setting => desk.delay_text(setting.delay)) else "–",
    level: channel.setting.map(setting => trim_text(setting.trim)) else "Off",
  }
}

// The rows stay in the order of the desk's channels, so no column sorts.
const columns = [
  data_table.column("name", "Speaker", sortable: false),
  data_table.column("delay", "Delay", sortable: false, numeric: true, cell_class: "delay"),
  data_table.column("level", "Level", sortable: false, numeric: true, cell_class: "level"),
]

// `speaker` draws the first cell of a row, which has controls on the screen and none on paper.
pub view DeskTable(channels: [Channel], desk: Desk, label: Str, speaker: view(DeskRow)) {
  live table =
    data_table.table(channels.map(channel => row_of(channel, desk)), row => "{row.id}", columns)

  <data_table.Table
    table={@table}
    label={label}
    empty="There are no speakers yet."
    cards={false}
    class="desk-table"
  >
    view cell(row, field) {
      match field {
        "name" => speaker(row)
        else => <span class="setting" class.muted={not row.is_on}>
          {@table.cell_text(row, field)}
        </span>
      }
    }
  </data_table.Table>
}

pub view SpeakerNumber(number: Int, is_on: Bool = true) {
  <span class="speaker-number" class.off={not is_on}>"{number}"</span>
}
