// A table of every parcel that has gone through the barrel.
import fields
import extra/data_table
import ../rules/code
import ../rules/forms { flower_name }
import ../rules/island { Island, LogRow }
import ../rules/register { Id }
import ./sharing { LoggedCode }
import ./specimen { PassportButton }

data Row { day: Int, event: Text, flower: Text, sender: Text, code: Text, passport: Id }
Row is fields.Fields

fn row_for(logged: LogRow) -> Row {
  entry = logged.entry
  Row {
    day: entry.day,
    event: "{logged.deed.label} {entry.parcel.kind.name}",
    flower: flower_name(entry.parcel.genome),
    sender: entry.parcel.sender().name(),
    code: code.write(entry.parcel),
    passport: entry.passport,
  }
}

pub view Logbook(here: Island) {
  live rows = here.log().map(logged => row_for(logged))
  live columns = [
    data_table.column("flower", "Flower"),
    data_table.column("event", "Parcel"),
    data_table.column("sender", "From"),
    data_table.column("code", "Code", sortable: false, cell_class: "wrap"),
    data_table.column("day", "Day"),
  ]
  live table =
    data_table.table(@rows, row => "{row.event} {row.code}", @columns, default_sort: "-day")

  <section class="sheet logbook">
    <h2>"The barrel’s log"</h2>
    <data_table.Table table={@table} label="The barrel’s log" empty="Nothing has come or gone yet.">
      view cell(row, field) {
        match field {
          "flower" => <span class="logged">
            <PassportButton here={here} id={row.passport}/>{row.flower}
          </span>
          "code" => <LoggedCode written={row.code}/>
          else => "{@table.cell_text(row, field)}"
        }
      }
    </data_table.Table>
    if @table.page_count > 1 { <data_table.Footer table={@table}/> }
  </section>
}
