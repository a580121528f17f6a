// Pinning friends' want lists, and marking what's been sent for them.
part of island

pub fn Island.pin(edit self, list: WantList) -> Pinning {
  // A want list gives nothing: no gene, no passport and no line in the log.
  claim identical(self, Island { ..old self, board: @board })

  claim result == match (old @board).find(list.isle) {
    _ if list.isle == @home() => Pinning.own_island
    some(was) if was.list == list => :same_again
    some(was) if was.list.day > list.day => :earlier
    else => :pinned
  }

  claim if result == :pinned {
    @board.find(list.isle) is some(now) and now.list == list and now.sent.is_empty()
  } else {
    identical(self, old self)
  }

  claim @has_same_pins_but(list.isle, old @board)

  if list.isle == @home() { :own_island } else { @board.pin(list) }
}

// If another tab has just pinned a newer list from that friend, that one stays up.
pub fn Island.take_down(edit self, list: WantList) {
  claim @board.pins == (old @board.pins).filter(pin => pin.list != list)
  claim identical(self, Island { ..old self, board: @board })

  @board.take_down(list)
}

pub fn Island.mark_sent(edit self, friend: Isle, sent: Parcel) {
  claim identical(self, Island { ..old self, board: @board })
  claim @has_same_pins_but(friend, old @board)
  claim match (old @board).find(friend) {
    some(was) if @posted.has_row_for(sent) => @board.find(friend) is some(now)
      and now.list == was.list
      and every other: Parcel {
        now.sent.has(other) == (other == sent or was.sent.has(other))
      }
    else => identical(self, old self)
  }

  if @posted.has_row_for(sent) { @board.mark_sent(friend, sent) }
}

pub spec fn Island.has_same_pins_but(self, changed: Isle, before: Board) -> Bool {
  every friend: Isle {
    friend == changed or @board.find(friend) == before.find(friend)
  }
}
