import site
import widgets/dialog
import widgets/toasts
import ./art/parts { Parts }
import ./game
import ./screens/frame { Frame }
import ./screens/welcome { Welcome }

const config = site.Config { base: "./" }

// An island is never erased unless the player has said yes.
claim before game.abandon() { dialog.confirm returned true }

view Page() {
  <div class="light">
    <Parts/>
    if game.current is some(here) { <Frame here={here}/> } else { <Welcome/> }
    <dialog.ConfirmDialog/>
    <toasts.ToastList/>
  </div>
}
