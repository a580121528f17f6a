// Asks before the player gives up something that would be hard to get back.
import widgets/dialog
import ../game
import ../rules/losses { Loss }
import ../rules/saves { Consent }
import ../words
import ./questions

// `attempt` makes a move and shows what came of it, or fails if the move would cost more than has
// been agreed. This then asks, and tries again after a yes. It may ask more than once, since
// another tab can raise the cost while a question is open.
pub fn with_consent(verb: Literal, attempt: fn(Consent) fails Loss) {
  var loss = Loss {}, title = "Are you sure?"
  { return attempt(game.consent()) } catch cost { loss = cost }
  while await consent_to(loss, title, verb) is some(agreed) {
    { return attempt(agreed) } catch cost { loss = cost }
    title = "Things have changed. Are you still sure?"
  }
}

fn consent_to(loss: Loss, title: Str, verb: Literal) -> Consent? {
  claim if result is not none { dialog.confirm(detail: warning_of(loss)) returned true }

  agreed = try await questions.confirm(title, warning_of(loss), "{verb} anyway")
  agreed.to_lose(loss)
}

fn warning_of(loss: Loss) -> Text {
  var sentences = List<Text>()
  if not loss.pods.is_empty() { sentences.push("Its pod will be lost.") }
  if not loss.gone.is_empty() {
    sentences.push("It’s the island’s only source of {words.list_genes(loss.gone)}.")
  }

  if not loss.left_in_pollen.is_empty() {
    sentences.push("It’s the last plant or seed with {words.list_genes(loss.left_in_pollen)}.")
    sentences.push("Only pollen would be left, and its seeds might not inherit that.")
  }

  sentences.join(" ")
}
