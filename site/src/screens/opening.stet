// Opening a friend's code.
import router
import widgets/toasts
import ../game
import ../navigation
import ../rules/code { Mistake }
import ../rules/island { Island }
import ../rules/links
import ../rules/parcel { Parcel }
import ../rules/register { Id }
import ../rules/wants { WantList }
import ../words
import ./popup { Popup }
import ./postcard { Postcard }

type Refusal =
  | mistake(Mistake)
  | several_links
  | opened_before(Parcel)
  | own_list(WantList)
  | earlier_list(WantList)

// What's typed is kept while the player looks at other screens.
var draft = ""
var refusal: Refusal? = none

pub live has_draft = not @draft.is_empty()
pub live is_draft_a_want_list = links.ends_with_a_want_list(@draft)

// A link to the page may end with # and a code. It's filled in, and the player opens it. Until then
// it stays in the address, so that a reload doesn't lose it.
task follow_link {
  restart on router.fragment()

  if router.fragment().is_empty() { return }
  @draft = router.fragment()
  @refusal = none
  navigation.go_to(:barrel)
}

// Only the code is taken off, since the page may be served from any folder.
fn forget_link() {
  if not router.fragment().is_empty() { router.replace("#") }
}

pub fn edit_draft(text: Str) {
  @draft = text
  @refusal = none
  forget_link()
}

fn open_draft() {
  match links.read(@draft) {
    :mail(:parcel(arrival)) => open_parcel(arrival)
    :mail(:want_list(list)) => pin_list(list)
    :mistake(mistake) => @refusal = :mistake(mistake)
    :several_links => @refusal = :several_links
  }
}

fn open_parcel(arrival: Parcel) {
  if game.open(arrival) is some(id) {
    edit_draft("")
    navigation.show(:arrived(arrival, id))
  } else {
    refuse(:opened_before(arrival))
  }
}

fn pin_list(list: WantList) {
  name = list.isle.name()
  match game.pin(list) else return {
    :pinned => toasts.show("The list from {name} is pinned.", kind: :success)
    :same_again => toasts.show("That list from {name} is pinned already.")
    :earlier => return refuse(:earlier_list(list))
    :own_island => return refuse(:own_list(list))
  }

  edit_draft("")
  navigation.choose_friend(list.isle)
}

fn refuse(reason: Refusal) {
  @refusal = reason
  forget_link()
}

pub view CodeForm(here: Island) {
  <form on.submit={open_draft()}>
    <label for="code">"A friend’s code"</label>
    <div class="code-entry">
      <input
        id="code"
        class="code"
        placeholder="XXXX-XXXX-XXXX-XXXX"
        autocomplete="off"
        autocapitalize="characters"
        spellcheck="false"
        aria-invalid={@refusal is some(:mistake(_) | :several_links)}
        aria-describedby="refusal"
        value={@draft}
        on.input={edit_draft(value)}
      />
      <button class="primary">"Open"</button>
    </div>
    <div id="refusal" role="alert">
      if @refusal is some(refusal) and explain(here, refusal) is some(reason) {
        <p>{reason}</p>
        if refusal is :mistake(:stray(position) | :mistyped(some(position))) {
          <Proofread text={links.code_in(@draft)} suspect={position}/>
        }
      }
    </div>
  </form>
}

// A refusal lapses if a copy is restored from before its parcel was opened, or if the later list is
// taken down.
fn explain(here: Island, refusal: Refusal) -> Text? {
  match refusal {
    :opened_before(arrival) => {
      entry = try here.opened.find(arrival)
      "You opened this parcel on day {entry.day}, and there’s nothing left in it."
    }
    :own_list(list) => {
      if list.isle != here.home() { return none }
      "This is your own island’s want list. Send it to a friend."
    }
    :earlier_list(list) => {
      later = (try here.board.find(list.isle)).list
      if later.day <= list.day { return none }
      "This list is from day {list.day}, which is earlier than the one that’s pinned for {list.isle.name()}, from {words.day_of(later)}."
    }
    :mistake(:blank) => "Type or paste a code first."
    :mistake(:stray(_)) => "The marked character can’t be right. Codes have only letters and digits, and never 0, 1, I, L or O."
    :mistake(:wrong_length) | :several_links =>
      "This code is too short or too long. Check that it’s whole, and open one at a time."
    :mistake(:mistyped(some(_))) => "Something is mistyped. Look again at the marked character."
    :mistake(:mistyped(none)) => "More than one character is wrong. Check the whole code."
    :mistake(:unknown_cargo) => "This code holds nothing that grows in these waters."
  }
}

// Shows what was typed, in groups of four, with one character marked.
view Proofread(text: Str, suspect: Size) {
  <p class="code proofread">
    for position, character in code.characters_in(text.upper_ascii()) key position {
      if position > 0 and position % 4 == 0 { "-" }
      if position == suspect { <mark>"{character}"</mark> } else { "{character}" }
    }
  </p>
}

pub view Arrived(here: Island, arrival: Parcel, id: Id) {
  <Popup title="There’s {words.contents_of(arrival.kind)} for you" class="roomy">
    <Postcard sent={arrival} collection={here.herbarium}/>
    <p>{what_it_brings(here, id)}</p>
    <p class="aside">
      match arrival.kind {
        :seed => "It’s in your tin, ready to sow."
        :pollen => "There’s enough for {island.pinches_in_a_jar} crosses. Choose Cross under any flower to use it."
      }
    </p>
    <div class="row">
      <button class="primary" on.click={navigation.go_to(:garden)}>"To the garden"</button>
    </div>
  </Popup>
}

fn what_it_brings(here: Island, id: Id) -> Text {
  needed = here.herbarium.needed_in(here.genome(id))
  if needed.is_empty() {
    return "Your herbarium already has every form that it carries."
  }

  "It carries {needed.size.with_noun("form", "forms")} that your herbarium needs: {words.list_genes(needed)}."
}
