// Draws whichever popup is open.
import ../navigation
import ../rules/island { Island }
import ./almanac { Almanac }
import ./asking { Asking }
import ./breeding
import ./opening
import ./packing { Bundled }
import ./passport { PassportPopup }
import ./posting

pub view Popups(here: Island) {
  popup = navigation.popup else return

  match popup {
    :sowing(bed) => <breeding.Sowing here={here} bed={bed}/>
    :crossing(bed, mother) => <breeding.Crossing here={here} bed={bed} mother={mother}/>
    :harvest(seeds) => <breeding.Harvest here={here} seeds={seeds}/>
    :passport(id, bed) => <PassportPopup here={here} holder={id} bed={bed} key={id}/>
    :almanac => <Almanac here={here}/>
    :asking => <Asking here={here}/>
    :posted(sent) => <posting.Posted here={here} sent={sent}/>
    :bundled(bundle) => <Bundled here={here} bundle={bundle}/>
    :arrived(arrival, id) => <opening.Arrived here={here} arrival={arrival} id={id}/>
  }
}
