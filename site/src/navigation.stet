// Which part of the page is showing.
import ./rules/bundles { Bundle }
import ./rules/island { Bed }
import ./rules/isles { Isle }
import ./rules/parcel { Parcel }
import ./rules/register { Id }

pub table Place | label: Str {
  garden        | "Garden"
  barrel        | "Barrel"
  jetty         | "Jetty"
  herbarium     | "Herbarium"
  chart         | "Chart"
}

pub type Popup =
  | sowing(Bed)
  | crossing(bed: Bed, mother: Id)
  | harvest(seeds: List<Id>)
  | passport(id: Id, bed: Bed?)
  | almanac
  | asking
  | posted(Parcel)
  | bundled(Bundle)
  | arrived(arrival: Parcel, id: Id)

pub var place = Place.garden
pub var popup: Popup? = none

// The friend whose want list the barrel is answering, for as long as that's pinned.
pub var friend: Isle? = none

pub fn choose_friend(next: Isle?) { @friend = next }

pub fn go_to(next: Place) {
  @place = next
  @popup = none
}

pub fn show(next: Popup) { @popup = next }

pub fn close_popup() { @popup = none }

// The button that opened the popup has gone, so the focus goes to its bed.
pub fn return_to(bed: Bed) {
  close_popup()
  Window.focus("bed-{bed + 1}")
}
