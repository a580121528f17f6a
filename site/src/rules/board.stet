// The friends' want lists that are pinned at the barrel, and what has been sent for each.
import json { Json }
import ./genes { Gene }
import ./isles { Isle }
import ./ledger { Ledger }
import ./parcel { Parcel }
import ./wants { WantList }

// A form counts as sent with the first of these parcels that carries it.
pub data Pin is Json { list: WantList, sent: List<Parcel> = [] }

pub fn Pin.sent_with(self, gene: Gene) -> Parcel? {
  @sent.first_where(sent => sent.genome.carries(gene))
}

pub fn Pin.still_wants(self, gene: Gene) -> Bool {
  claim result == (@list.has(gene) and every sent in @sent { not sent.genome.carries(gene) })

  @list.has(gene) and @sent_with(gene) is none
}

pub type Pinning = pinned | same_again | earlier | own_island

pub type Board { pub readonly pins: List<Pin> = [] }
  // Each friend has one list.
  // allow(slow-guard): a person opens a code for each pin, so there are few.
  claim every later in 0..@pins.size {
    every earlier in 0..later { @pins[earlier].list.isle != @pins[later].list.isle }
  }

pub Board is Json

pub fn Board.new() -> Board { Board {} }

pub fn Board.find(self, friend: Isle) -> Pin? {
  claim every pin: Pin {
    (result == pin) == (@pins.has(pin) and pin.list.isle == friend)
  }

  @pins.first_where(pin => pin.list.isle == friend)
}

pub fn Board.pin(edit self, list: WantList) -> Pinning {
  at = @pins.find_where(pin => pin.list.isle == list.isle) else {
    @pins.push(Pin { list })
    return :pinned
  }

  if @pins[at].list == list { return :same_again }
  if list.day < @pins[at].list.day { return :earlier }
  @pins[at] = Pin { list }
  :pinned
}

pub fn Board.take_down(edit self, list: WantList) { @pins.retain(pin => pin.list != list) }

pub fn Board.mark_sent(edit self, friend: Isle, sent: Parcel) {
  at = @pins.find_where(pin => pin.list.isle == friend) else return
  if not @pins[at].sent.has(sent) { @pins[at].sent.push(sent) }
}

pub fn Board.keep_marks_in(edit self, posted: Ledger) {
  @pins = @pins.map(pin => Pin { ..pin, sent: pin.sent.filter(sent => posted.has_row_for(sent)) })
}
