// The table of settings for the sound desk.
import extra/data_table
import ../rules/channels { Channel, ListedSpeaker, OutputRow, output_rows }
import ../rules/desk { Desk }

// The outputs stay in the order of their first speakers, so no column sorts.
const columns = [
  data_table.column("name", "Speaker", sortable: false),
  data_table.column("delay", "Delay", sortable: false, numeric: true, cell_class: "delay"),
  data_table.column("level", "Level", sortable: false, numeric: true, cell_class: "level"),
]

// `speaker` draws one speaker, which has controls on the screen and none on paper.
pub view DeskTable(
  channels: [Channel],
  desk: Desk,
  label: Str,
  is_on_paper: Bool = false,
  speaker: view(ListedSpeaker),
) {
  live table = data_table.table(output_rows(channels, desk), row => "{row.speakers[0].id}", columns)

  <data_table.Table
    table={@table}
    label={label}
    empty="There are no speakers yet."
    cards={false}
    class="desk-table"
  >
    view cell(row, field) {
      match field {
        "name" => <Output row={row} is_on_paper={is_on_paper} speaker={speaker}/>
        else => <span class="setting" class.muted={not row.is_on}>
          {@table.cell_text(row, field)}
        </span>
      }
    }
  </data_table.Table>
}

view Output(row: OutputRow, is_on_paper: Bool, speaker: view(ListedSpeaker)) {
  if row.name == "" {
    speaker(row.speakers[0])
  } else {
    <b class="output-name">{row.name}</b>
    <ul aria-label="Speakers on {row.name}">
      for listed in row.speakers key listed.id {
        <li>
          speaker(listed)
          if is_on_paper and not listed.is_on { <span class="switched-off">"Off"</span> }
        </li>
      }
    </ul>
  }
}

pub view SpeakerNumber(number: Int, is_on: Bool = true) {
  <span class="speaker-number" class.off={not is_on}>"{number}"</span>
}
