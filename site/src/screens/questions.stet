// Asking for a yes. Another tab may replace the island while a question is open, so a yes comes
// back as a Consent for the island that it was asked on. Hand that to the move, which checks it:
//
//   agreed = await questions.confirm("Leave?", detail, "Leave") else return
//   game.abandon(agreed)
import widgets/dialog
import ../game
import ../rules/saves { Consent }

// Use this for a new question. It returns none for a no, and for a yes that has lapsed, so that the
// page doesn't carry on as if the move had been made.
pub fn confirm(take title: Text, take detail: Text, take accept: Text) -> Consent? {
  answer = await ask(title, detail, accept)
  game.catch_up()
  if game.honors(try answer) { answer } else { none }
}

// Returns even a yes that has lapsed, for a caller that tells the player if the move is refused.
pub fn ask(take title: Text, take detail: Text, take accept: Text) -> Consent? {
  consent = game.consent()
  is_yes = await dialog.confirm(title, detail: detail, accept: accept, is_destructive: true)
  if is_yes { consent } else { none }
}
