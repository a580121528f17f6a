import ./answers
import ./backup
import ./code
import ./island { Deed, Island, Postable }
import ./samples { flame, gannet, list_from, new_island, otter, parcel_in }

test "a parcel whose row is removed can't be opened again, even in a copy" {
  var here = new_island()
  _ = here.open(parcel_in(flame))
  here.remove_rows(here.log())
  var copied = backup.read(backup.write(here)) else panic("it was just written")
  expect copied.open(parcel_in(flame)) is none and copied == here and here.log().is_empty()
}

test "a twin doesn't get the code of a removed row, once the serial numbers have come round" {
  var here = new_island()
  while here.register.size() <= 964 {
    here.pollinate(0, 0)
    here.sleep()
    _ = here.harvest(0, [0, 0, 0])
  }

  expect here.genome(3) == here.genome(964) and here.post_seed(3)?.serial == 3
  here.remove_rows(here.log())
  expect here.post_seed(964)?.serial == 4
}

test "a removed row takes its own marks off every list, and no others" {
  var here = new_island()
  (first, third) = (Postable { kind: :seed, id: 0 }, Postable { kind: :seed, id: 2 })
  for friend in [gannet(), otter()] {
    _ = here.pin(list_from(friend))
    _ = answers.post(edit here, third, friend.home())
  }

  kept = answers.post(edit here, first, gannet().home()) else panic("it's wild")
  _ = here.open(kept)
  here.remove_rows(here.log().filter(row => row.deed == :opened or row.entry.passport == 2))
  expect here.board.pins.map(pin => pin.sent) == [[kept], []]
  expect backup.read(backup.write(here)) == here

  // Its row comes back when it's posted again, but only a friend that it's for gets the marks.
  again = answers.post(edit here, third, otter().home()) else panic("it's wild")
  expect here.board.pins.map(pin => pin.sent) == [[kept], [again]]
}

// A slow model, in which the log is a plain list and a removed row is gone. Each
// line has a number of its own, and a question is about the numbers that there were when it came.
data Line { number: Int, deed: Deed, written: Text, day: Int }

type Few = Int where 0 <= it < 6
type Step = post(Few) | open(Few) | remove(Few) | ask | say_yes | sleep

test "the log agrees with a plain list, and tidying it changes nothing else" (steps: List<Step>) {
  set_time_limit(120s)
  var here = new_island(), untidied = new_island(), lines = List<Line>()
  var asked = here.log(), asked_numbers = List<Int>()
  for number, step in steps {
    match step {
      :post(pick) => {
        item = Postable { kind: if pick < 2 { :pollen } else { :seed }, id: pick }
        sent = answers.post(edit here, item, none)
        expect sent == answers.post(edit untidied, item, none)
        written = code.write(sent else continue)
        if not lines.any(line => line.deed == :posted and line.written == written) {
          lines.insert(0, Line { number, deed: :posted, written, day: here.day })
        }
      }
      :open(pick) => {
        arrival = Parcel { ..parcel_in(flame), serial: pick }
        id = here.open(arrival)
        expect id == untidied.open(arrival)
        if id is none { continue }
        lines.insert(0, Line { number, deed: :opened, written: code.write(arrival), day: here.day })
      }
      :remove(pick) => {
        if pick >= lines.size { continue }
        here.remove_rows([here.log()[pick]])
        _ = lines.remove(pick)
      }
      :ask => (asked, asked_numbers) = (here.log(), lines.map(line => line.number))
      :say_yes => {
        here.remove_rows(asked)
        lines.retain(line => not asked_numbers.has(line.number))
      }
      :sleep => {
        here.sleep()
        untidied.sleep()
      }
    }

    lines.sort_by(line => Int(line.deed))
    expect here.log().map(row => (row.deed, code.write(row.entry.parcel), row.entry.day))
      == lines.map(line => (line.deed, line.written, line.day))
  }

  expect (here.register, here.beds, here.tin, here.jars, here.herbarium)
    == (untidied.register, untidied.beds, untidied.tin, untidied.jars, untidied.herbarium)
}

test "a copy is refused if it has a mark for a removed row" {
  var here = new_island()
  _ = here.pin(list_from(gannet()))
  _ = answers.post(edit here, Postable { kind: :seed, id: 2 }, gannet().home())
  forged = backup.write(here).replace(`"passport":2,`, `"passport":2,"is_removed":true,`)
  expect forged != backup.write(here) and backup.read(forged) is none
}
