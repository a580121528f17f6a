// Packing a bundle for a friend, and the codes that come of it.
import icons { Icon }
import widgets/toasts
import ../game
import ../navigation
import ../rules/answers
import ../rules/bundles { Bundle, Packed }
import ../rules/code
import ../rules/island { Island }
import ../rules/isles { Isle }
import ../rules/saves { Consent }
import ../words
import ./popup { Popup, TitledDialog }
import ./sharing { CopyLinks, LoggedCode }
import ./specimen { Specimen, WantedForms }

// A bundle that's waiting for a yes. A popup would close at another tab's move, but this stays to
// be answered, so it has the island as it was. `questions.ask` can't draw its parcels, so this
// holds the Consent that a yes will give.
data Proposal { bundle: Bundle, here: Island, consent: Consent }

var proposal: Proposal? = none

pub view PackButton(friend: Isle) {
  <button class="primary" on.click={propose(friend)}>
    <Icon name={icons.package}/>"Pack a bundle"
  </button>
}

fn propose(friend: Isle) {
  game.catch_up()
  here = game.current else return
  @proposal = Proposal { bundle: bundles.bundle_for(here, friend), here, consent: game.consent() }
}

fn accept() {
  Proposal { bundle, consent, .. } = @proposal.take() else return
  if game.post_bundle(bundle, consent) {
    navigation.show(:bundled(bundle))
  } else {
    toasts.show(
      "Another tab has changed the island or what would be packed, so nothing was posted.",
      kind: :warning,
    )
  }
}

pub view BundleQuestion() {
  Proposal { bundle, here, .. } = @proposal else return

  <TitledDialog
    title="A bundle for {bundle.friend.name()}"
    class="roomy packing"
    on.close={@proposal = none}
  >
    if bundle.contents.is_empty() {
      <p>"There’s nothing to pack. {why_empty(here, bundle)}"</p>
      <HeldBack bundle={bundle}/>
    } else {
      <ul class="specimens">
        for packed in bundle.contents key packed.answer.item {
          <Item here={here} packed={packed}><WantedForms answer={packed.answer}/></Item>
        }
      </ul>
      <p class="leaving">{what_leaves_the_tin(bundle)}</p>
      <HeldBack bundle={bundle}/>
      <div class="row">
        <button class="primary" on.click={accept()}>
          "Post {bundle.contents.size.with_noun("parcel", "parcels")}"
        </button>
        <button on.click={@proposal = none}>"Cancel"</button>
      </div>
    }
  </TitledDialog>
}

fn why_empty(here: Island, bundle: Bundle) -> Text {
  pin = here.board.find(bundle.friend) else return "Another tab has taken their list down."
  if not bundle.held_back.is_empty() { return "Every form that’s ready is held back." }

  unsent = answers.standings(here, pin).filter(wanted => wanted.standing is not :sent(_))
  if unsent.is_empty() { return "Every form on their list has been sent." }

  later = unsent.filter(wanted => wanted.standing == :not_ready).map(wanted => wanted.gene)
  if later.is_empty() {
    return "None of the forms that they still want is on your island."
  }

  "What you have for them isn’t ready to post: {words.list_genes(later)}."
}

fn what_leaves_the_tin(bundle: Bundle) -> Text {
  seeds = bundle.contents.map(packed => packed.answer.item).filter(item => item.is_in_tin())
  if seeds.is_empty() { return "No seed will leave your tin." }
  "{words.list(seeds.map(seed => words.number_of(seed.id)))} will leave your tin."
}

view HeldBack(bundle: Bundle) {
  if bundle.held_back.is_empty() { return }

  <p class="held-back">
    <strong>"Held back: {words.list_genes(bundle.held_back)}."</strong>
    " Sending more would cost your last seed with a form that you haven’t pressed. Sow that seed, and its pollen will do."
  </p>
}

view Item(here: Island, packed: Packed, children: view()) {
  live item = packed.answer.item

  <Specimen here={here} id={@item.id} note={words.source_of(@item)}>
    view labels() { children() }
  </Specimen>
}

pub view Bundled(here: Island, bundle: Bundle) {
  <Popup title="The bundle is in the barrel" class="roomy bundled">
    <p class="aside">"Send these to {bundle.friend.name()}, who opens them one at a time."</p>
    <CopyLinks codes={bundle.contents.map(packed => code.write(packed.parcel))}/>
    <ul class="specimens">
      for packed in bundle.contents key packed.answer.item {
        <Item here={here} packed={packed}><LoggedCode written={code.write(packed.parcel)}/></Item>
      }
    </ul>
  </Popup>
}
