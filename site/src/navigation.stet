// Which part of the page is showing.
import ./rules/island { Bed }
import ./rules/register { Id }

pub type Popup = sowing(Bed) | crossing(bed: Bed, mother: Id) | harvest(seeds: List<Id>)

pub var popup: Popup? = none

pub fn show(next: Popup) { @popup = next }

pub fn close_popup() { @popup = none }
