import site
import widgets/dialog
import widgets/toasts
import ./art/parts { Parts }
import ./game
import ./older_save
import ./rules/answers
import ./rules/backup
import ./rules/bundles
import ./rules/code
import ./rules/island { Island }
import ./rules/ledger { Ledger }
import ./rules/losses { Loss }
import ./rules/register { Register }
import ./rules/saves { Consent, Save }
import ./screens/almanac
import ./screens/copies
import ./screens/frame { Frame }
import ./screens/logbook
import ./screens/packing { BundleQuestion }
import ./screens/questions
import ./screens/unsaved { UnsavedWarning }
import ./screens/warnings
import ./screens/welcome { Welcome }

const config = site.Config { base: "./" }

// Each question is asked in the one place that notes which island it's about.
claim never uses dialog.confirm except [questions.ask]

spec fn is_a_yes(agreed: Consent) -> Bool {
  dialog.confirm returned true and questions.ask returned some(agreed)
}

// An island is never erased unless the player has said yes to leaving it.
claim before Save.abandon(_, agreed) { is_a_yes(agreed) }
claim never uses Save.abandon except [almanac.ask_to_leave]

// Nor is it replaced without a yes, or by anything but a copy that has been read and checked.
claim before Save.restore(_, copied, agreed, _) {
  backup.read returned some(copied) and if agreed is some(consent) { is_a_yes(consent) }
}

claim never uses Save.restore except [copies.restore_from]

// There's no way round Save's methods, such as writing a blank save or a new island over the old.
claim never uses Storage.set except [game.update, older_save.carry_over]
claim never uses Save.new except [game.save]
claim never uses Island.new except [Save.settle]

// Nothing comes by sea unless it's read from a code, or traded for.
claim never uses Register.admit except [Island.open, Island.trade]
claim before Island.open(_, arrival) { code.read returned :parcel(arrival) }

// Only a list that's read from a code is pinned, and only posting for that friend marks it.
claim before Island.pin(_, list) { code.read returned :want_list(list) }
claim never uses Island.mark_sent except [answers.post]

// A bundle is only posted by the button that answers its question.
claim never uses bundles.post except [Save.post_bundle]
claim never uses Save.post_bundle except [packing.accept]

// Nothing counts as agreed to unless the player has said yes to losing just that.
claim before Save.give_up(_, _, agreed) {
  agreed.loss == Loss {} or warnings.consent_to(agreed.loss) returned some(agreed)
}

// Only the log's buttons remove rows. Without a yes, just one goes, and it's never a seed that was
// posted from the tin.
claim never uses Ledger.remove except [Island.remove_rows]
claim never uses Island.remove_rows except [Save.remove_rows]
claim never uses Save.remove_rows except [logbook.remove, logbook.clear]

claim before Save.remove_rows(_, rows, agreed) {
  is_a_yes(agreed)
    or (rows.size == 1 and every row in rows {
      row.deed == :opened
        or row.entry.parcel.kind == :pollen
        or row.entry.passport < register.wild_count
    })
}

view Page() {
  <div class="light">
    <Parts/>
    <UnsavedWarning/>
    if game.current is some(here) { <Frame here={here}/> } else { <Welcome/> }
    <BundleQuestion/>
    <dialog.ConfirmDialog/>
    <toasts.ToastList/>
  </div>
}
