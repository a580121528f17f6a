// Saving a copy of the island as a file, and restoring one.
import icons { Icon }
import uploads
import widgets/toasts
import ../game
import ../navigation
import ../rules/backup
import ../rules/island { Island }
import ../rules/saves { Consent }
import ./questions

pub view SaveCopy(here: Island) {
  <button on.click={download(here)}><Icon name={icons.download}/>"Save a copy"</button>
}

fn download(here: Island) {
  Files.download(Files.from_bytes(backup.file_name(here), "application/json", backup.write(here)))
}

var chosen: File? = none
var is_refused = false

fn choose(file: File?) {
  @chosen = file
  @is_refused = false
}

// The refusal isn't a toast, since those pile up and cover the buttons on a phone.
pub view RestoreCopy() {
  task forget_earlier_refusal { @is_refused = false }

  if @is_refused {
    <p class="alert danger bad-copy" role="alert">
      "That file isn’t a whole copy of an island, so nothing has changed."
    </p>
  }
  <uploads.FileButton multiple={false} on.files={choose(value.first())}>
    <Icon name={icons.upload}/>"Restore a copy"
  </uploads.FileButton>
}

// A task asks the question, since a handler's is withdrawn if its control goes. The file field is
// replaced after each choice, and so is the first screen if another tab settles.
task restore_chosen {
  run while @chosen is some(file)

  await restore_from(file)
  @chosen = none
}

fn restore_from(file: File) {
  text = await Files.read_text(file)
  copied = backup.read(text else "") else {
    @is_refused = true
    return
  }

  game.catch_up()
  var agreed: Consent? = none
  if game.current is some(here) {
    title = "Replace {name_and_day(here)}?"
    detail = "The copy is of {name_and_day(copied)}. Nothing is merged, so whatever isn’t in the copy will be lost."
    agreed = await questions.ask(title, detail, "Restore")
    if agreed is none { return }
  }

  if game.restore(copied, agreed) {
    navigation.close_popup()
    toasts.show("Restored {name_and_day(copied)}.", kind: :success)
  } else {
    toasts.show("Another tab has changed islands, so the copy wasn’t restored.", kind: :warning)
  }
}

fn name_and_day(here: Island) -> Text { "{here.home().name()} on day {here.day}" }
