// The rows of the barrel's log, and removing them.
part of island

pub table Deed | label: Str {
  opened       | "Opened"
  posted       | "Posted"
}

pub data LogRow { deed: Deed, entry: Entry }

// Such a seed exists only as its code.
pub fn LogRow.is_seed_from_tin(self) -> Bool {
  @deed == :posted and Postable { kind: @entry.parcel.kind, id: @entry.passport }.is_in_tin()
}

// Returns what's been opened and then what's been posted, each with the latest first.
pub fn Island.log(self) -> List<LogRow> {
  claim every row: LogRow { result.has(row) == @is_in_log(row) }

  @opened.entries_in_log().reversed().map(entry => LogRow { deed: :opened, entry })
    + @posted.entries_in_log().reversed().map(entry => LogRow { deed: :posted, entry })
}

pub spec fn Island.is_in_log(self, row: LogRow) -> Bool {
  if row.deed == :opened {
    @opened.entries_in_log().has(row.entry)
  } else {
    @posted.entries_in_log().has(row.entry)
  }
}

// A mark needs its parcel to be in the log, so a posted row takes its marks with it.
pub fn Island.remove_rows(edit self, rows: [LogRow]) {
  claim @is_tidied(rows, old self)

  @opened.remove(entries_of(rows, :opened))
  @posted.remove(entries_of(rows, :posted))
  @board.keep_marks_in(@posted)
}

fn entries_of(rows: [LogRow], deed: Deed) -> List<Entry> {
  claim every entry: Entry { result.has(entry) == rows.has(LogRow { deed, entry }) }

  rows.filter(row => row.deed == deed).map(row => row.entry)
}

// Just these rows have left the log, and just their marks have left the lists.
pub spec fn Island.is_tidied(self, rows: [LogRow], before: Island) -> Bool {
  identical(self, Island { ..before, opened: @opened, posted: @posted, board: @board })
    and (every row: LogRow {
      @is_in_log(row) == (before.is_in_log(row) and not rows.has(row))
    })
    and @board.pins.size == before.board.pins.size
    and every i, was in before.board.pins {
      @board.pins[i].list == was.list
        and @board.pins[i].sent == was.sent.filter(sent => @posted.has_row_for(sent))
    }
}
