import ./backup
import ./island { Island }
import ./samples { gannet, list_from, new_island, otter, parcel_of, save_from_day_5 }

// Far Kettle Skerry, which has sent its third wild seed in answer to Little Gannet Isle's list.
fn answered() -> Island {
  var here = new_island()
  for friend in [gannet(), otter()] { _ = here.pin(list_from(friend)) }
  sent = here.post_seed(2) else panic("it's wild")
  here.mark_sent(gannet().home(), sent)
  here
}

fn parcels_sent(here: Island) -> List<Int> { here.board.pins.map(pin => pin.sent.size) }

test "the same list again changes nothing, and nor does the island's own" {
  var here = answered()
  expect here.pin(list_from(gannet())) == :same_again
  expect here.pin(list_from(answered())) == :own_island
  expect here == answered() and parcels_sent(here) == [1, 0]
}

test "another list from the same day or a later one replaces it, with nothing sent" {
  var here = answered(), friend = gannet()
  if each("same day", "later") == "later" {
    friend.sleep()
  } else {
    _ = friend.open(parcel_of(:seed, "55 55 55 55 55 55", [1]))
  }

  expect here.pin(list_from(friend)) == :pinned
  expect here.board.pins == [Pin { list: list_from(friend) }, Pin { list: list_from(otter()) }]
}

test "an earlier list is refused until the later one is taken down" {
  var here = answered(), friend = gannet()
  friend.sleep()
  _ = here.pin(list_from(friend))
  here.take_down(list_from(gannet()))
  expect here.pin(list_from(gannet())) == :earlier
  here.take_down(list_from(friend))
  expect here.pin(list_from(gannet())) == :pinned
}

test "a parcel that isn't in the log marks nothing" {
  var here = answered()
  here.mark_sent(otter().home(), parcel_of(:seed, "55 55 55 55 55 55", [1]))
  expect here == answered()
}

test "a copy keeps the lists and their marks, and is refused if a mark isn't in its log" {
  here = answered()
  written = backup.write(here)
  expect backup.read(written) == here
  expect backup.read(written.replace(json.encode(here.posted), `{"entries":[]}`)) is none
}

test "a copy from before there were want lists has none" {
  expect backup.read(save_from_day_5)?.board == Board()
}
