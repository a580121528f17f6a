// Asks before the player gives up something that would be hard to get back.
import widgets/dialog
import ../game
import ../rules/losses { Loss }
import ../rules/saves { Consent }
import ../words

// Tries a move, and asks whenever it would cost more than has been agreed. Another tab may raise
// the cost while a question is open. Returns none if the player says no.
pub fn with_consent<R: Owned>(deed: Literal, attempt: fn(Consent) -> R fails Loss) -> R? {
  landing = game.landing
  var loss = Loss {}, title = "Are you sure?"
  { return some(attempt(Consent { landing })) } catch cost { loss = cost }
  while await accepts(loss, title, deed) {
    { return some(attempt(Consent { landing, loss })) } catch cost { loss = cost }
    title = "Things have changed. Are you still sure?"
  }

  none
}

fn accepts(loss: Loss, title: Str, deed: Literal) -> Bool {
  claim if result { dialog.confirm(detail: warning_of(loss)) returned true }

  await confirm(title, warning_of(loss), "{deed} anyway")
}

fn warning_of(loss: Loss) -> Text {
  var sentences = List<Text>()
  if not loss.pods.is_empty() { sentences.push("Its pod will be lost.") }
  if not loss.gone.is_empty() {
    sentences.push("It’s the island’s only source of {words.list_genes(loss.gone)}.")
  }

  if not loss.left_in_pollen.is_empty() {
    sentences.push("It’s the last plant or seed with {words.list_genes(loss.left_in_pollen)}.")
    sentences.push("Only pollen would be left, and its seeds might not inherit that.")
  }

  sentences.join(" ")
}

// A yes is only about the island that was asked about. Another tab may have replaced it since.
pub fn confirm(take title: Text, take detail: Text, take accept: Text) -> Bool {
  asked_about = game.landing
  is_agreed = await dialog.confirm(title, detail: detail, accept: accept, is_destructive: true)
  game.catch_up()
  is_agreed and game.landing == asked_about
}
