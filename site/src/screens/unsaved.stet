// The warning that the latest move isn't saved.
import ../game
import ./copies { SaveCopy }

// It isn't a toast, as those can be dismissed, and cover the buttons on a phone.
pub view UnsavedWarning() {
  if not game.is_unsaved { return }

  <div class="alert danger unsaved" role="alert">
    if game.current is some(here) {
      <p>
        "Your island isn’t being saved. Storage may be full or blocked, so save a copy before you close or reload this page."
      </p>
      <SaveCopy here={here}/>
    } else {
      <p>
        "Leaving your island wasn’t saved, so it may be back after a reload. If you settle again, save a copy."
      </p>
    }
  </div>
}
