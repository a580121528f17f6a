// Saving a copy of the island as a file, and restoring one.
import icons { Icon }
import uploads
import widgets/toasts
import ../game
import ../navigation
import ../rules/backup
import ../rules/island { Island }
import ../rules/saves { Landing }
import ./warnings

pub view SaveCopy(here: Island) {
  <button on.click={download(here)}><Icon name={icons.download}/>"Save a copy"</button>
}

fn download(here: Island) {
  Files.download(Files.from_bytes(backup.file_name(here), "application/json", backup.write(here)))
}

pub view RestoreCopy() {
  <uploads.FileButton multiple={false} on.files={for file in value { restore_from(file) }}>
    <Icon name={icons.upload}/>"Restore a copy"
  </uploads.FileButton>
}

action restore_from(file: File) {
  skip if running

  text = await Files.read_text(file)
  copied = backup.read(text else "") else {
    toasts.show("That file isn’t a whole copy of an island, so nothing has changed.", kind: :error)
    return
  }

  game.catch_up()
  var agreed: Landing? = none
  if game.current is some(here) {
    agreed = game.landing
    title = "Replace {name_and_day(here)}?"
    detail = "The copy is of {name_and_day(copied)}. Nothing is merged, so whatever isn’t in the copy will be lost."
    if not await warnings.confirm(title, detail, "Restore") { return }
  }

  if game.restore(copied, agreed) {
    navigation.close_popup()
    toasts.show("Restored {name_and_day(copied)}.", kind: :success)
  }
}

fn name_and_day(here: Island) -> Text { "{here.home().name()} on day {here.day}" }
