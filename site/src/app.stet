import site
import widgets/dialog
import widgets/toasts
import ./art/parts { Parts }
import ./game
import ./older_save
import ./rules/code
import ./rules/island { Island }
import ./rules/register { Register }
import ./screens/frame { Frame }
import ./screens/welcome { Welcome }

const config = site.Config { base: "./" }

// An island is never erased unless the player has said yes.
claim before game.abandon() { dialog.confirm returned true }
claim never uses Storage.set except [game.settle, game.play, game.abandon, older_save.carry_over]
claim never uses Island.new except [game.Save.settle]

// Nothing comes by sea unless it's read from a code, or traded for.
claim never uses Register.admit except [Island.open, Island.trade]
claim before Island.open(_, arrival) { code.read returned arrival }

view Page() {
  <div class="light">
    <Parts/>
    if game.current is some(here) { <Frame here={here}/> } else { <Welcome/> }
    <dialog.ConfirmDialog/>
    <toasts.ToastList/>
  </div>
}
