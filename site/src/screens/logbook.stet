// A table of the parcels that have gone through the barrel, and the ways to tidy it.
import fields
import extra/data_table
import ../game
import ../rules/code
import ../rules/forms { flower_name }
import ../rules/island { Island, LogRow }
import ../rules/register { Id }
import ../rules/saves { Consent }
import ./questions
import ./sharing { LoggedCode }
import ./specimen { PassportButton }

// What the table shows of a row. `at` is that row's position in the island's log.
data Cells { at: Size, day: Int, event: Text, flower: Text, sender: Text, code: Text, passport: Id }
Cells is fields.Fields

fn cells_of(at: Size, row: LogRow) -> Cells {
  entry = row.entry
  Cells {
    at,
    day: entry.day,
    event: "{row.deed.label} {entry.parcel.kind.name}",
    flower: flower_name(entry.parcel.genome),
    sender: entry.parcel.sender().name(),
    code: code.write(entry.parcel),
    passport: entry.passport,
  }
}

const marks_warning =
  "If you remove a parcel that was sent for a want list, its forms are no longer marked sent there."

fn has_marks(here: Island) -> Bool { here.board.pins.any(pin => not pin.sent.is_empty()) }

// This and `clear` return false if the player says no, or their yes has lapsed.
fn remove(take row: LogRow) -> Bool {
  agreed = await consent_to_remove(row) else return false
  game.remove_rows([row], agreed)
  true
}

// For most rows, pressing the button is enough.
fn consent_to_remove(row: LogRow) -> Consent? {
  if not row.is_seed_from_tin() { return game.consent() }
  detail = "It was posted from your tin, and exists only as its code, {code.write(row.entry.parcel)}. Send that first, or the seed is lost."
  await questions.confirm("Remove this seed’s row?", detail, "Remove")
}

fn clear(here: Island) -> Bool {
  rows = here.log()
  detail = what_will_go(rows) + if has_marks(here) { " {marks_warning}" } else { "" }
  agreed = await questions.confirm("Clear the log?", detail, "Clear") else return false
  game.remove_rows(rows, agreed)
  true
}

fn what_will_go(rows: [LogRow]) -> Text {
  all = rows.size.with_noun("row", "rows")
  seeds = rows.count(row => row.is_seed_from_tin())
  if seeds == 0 {
    return "{all} will go, and none is a seed posted from your tin."
  }

  "{all} will go, including {seeds.with_noun("seed", "seeds")} posted from your tin. Such a seed exists only as its code, so send that first."
}

pub view Logbook(here: Island) {
  live log = here.log()
  live all_cells = List.filled_by(@log.size, at => cells_of(at, @log[at]))
  live columns = [
    data_table.column("flower", "Flower"),
    data_table.column("event", "Parcel"),
    data_table.column("sender", "From"),
    data_table.column("code", "Code", sortable: false, cell_class: "wrap"),
    data_table.column("day", "Day"),
    data_table.actions_column("Tidying", width: 104),
  ]
  live table =
    data_table.table(@all_cells, it => "{it.event} {it.code}", @columns, default_sort: "-day")

  // Counts from the top of the first page, in the table's order.
  fn place_of(cells: Cells) -> Int? {
    @table.offset + try @table.page.find_where(it => it.record.at == cells.at)
  }

  // The log asks, and not the row, which another tab's move may push off this page meanwhile.
  action remove_row(row: LogRow, place: Int) {
    skip if running

    if not await remove(row) { return }
    left = (game.current else return).log().size
    Window.focus(if left == 0 { "logbook" } else { "remove-{min(place, left - 1)}" })
  }

  action clear_log() {
    skip if running

    if await clear(here) { Window.focus("logbook") }
  }

  <section id="logbook" class="sheet logbook" tabindex="-1">
    <header>
      <h2>"The barrel’s log"</h2>
      if not @log.is_empty() { <button on.click={clear_log()}>"Clear the log"</button> }
    </header>
    if has_marks(here) { <p class="aside">{marks_warning}</p> }
    <data_table.Table table={@table} label="The barrel’s log" empty="Nothing in the log.">
      view cell(cells, field) {
        match field {
          "flower" => <span class="logged">
            <PassportButton here={here} id={cells.passport}/>{cells.flower}
          </span>
          "code" => <LoggedCode written={cells.code}/>
          "actions" => {
            place = place_of(cells) else return
            // The focus moves on to the next row's button, which a held key mustn't press too.
            <button
              id="remove-{place}"
              class="small remove"
              aria-label="Remove {cells.event.lower_ascii()} {cells.code}"
              on.keydown.enter={if event.repeat { event.prevent_default() }}
              on.click={remove_row(@log[cells.at], place)}
            >
              "Remove"
            </button>
          }
          else => "{@table.cell_text(cells, field)}"
        }
      }
    </data_table.Table>
    if @table.page_count > 1 { <data_table.Footer table={@table}/> }
  </section>
}
