// The figures behind the chart.
import fields
import extra/data_table
import ../rules/echo { Role }
import ../rules/hearing { Hearing }
import ../rules/wording { level_text, time_text }

data ArrivalRow { number: Int, name: Text, time: Int, level: Int, role: Text }
ArrivalRow is fields.Fields

table role_name(role: Role) -> Str {
  :voice   => "Voice"
  :echo    => "Echo"
  :drowned => "Too faint"
}

const columns = [
  data_table.column("name", "Source"),
  data_table.column("time", "Arrives", numeric: true),
  data_table.column("level", "Loudness", numeric: true),
  data_table.column("role", "Heard as"),
]

pub view ArrivalTable(hearing: Hearing) {
  live rows = hearing.sounds.map(sound => ArrivalRow {
    number: sound.number,
    name: sound.name,
    time: sound.arrival.time,
    level: sound.arrival.level,
    role: role_name(sound.role),
  })

  live table = data_table.table(@rows, row => "{row.number}", columns, default_sort: "time")

  <data_table.Table table={@table} label="Arrivals" cards={false}>
    view cell(row, field) {
      match field {
        "time" => "{time_text(row.time)}"
        "level" => "{level_text(row.level)}"
        else => "{@table.cell_text(row, field)}"
      }
    }
  </data_table.Table>
}
