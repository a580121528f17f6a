// Saving a copy of the island as a file.
import icons { Icon }
import ../rules/backup
import ../rules/island { Island }

pub view SaveCopy(here: Island) {
  <button on.click={download(here)}><Icon name={icons.download}/>"Save a copy"</button>
}

fn download(here: Island) {
  Files.download(Files.from_bytes(backup.file_name(here), "application/json", backup.write(here)))
}
