// The mail barrel, where codes are made and opened.
import ../art/scenery { Barrel }
import ../navigation
import ../rules/answers
import ../rules/board { Pin }
import ../rules/island { Island }
import ./logbook { Logbook }
import ./opening { CodeForm }
import ./packing { PackButton }
import ./pinboard { Pinboard }
import ./posting { PostButton }
import ./specimen { Specimen, WantedForms }

pub view MailBarrel(here: Island) {
  live pin = if navigation.friend is some(friend) { here.board.find(friend) } else { none }

  <div class="mail">
    <section class="sheet incoming">
      <div class="barrel-words">
        <Barrel/>
        <div>
          <h2>"Open a parcel or a list"</h2>
          <p class="aside">
            "Passing ships leave mail in this barrel, and carry off whatever is going their way. Each parcel opens once on each island."
          </p>
        </div>
      </div>
      <CodeForm here={here}/>
    </section>
    <Pinboard here={here} chosen={@pin}/>
    <Outgoing here={here} chosen={@pin}/>
    <Logbook here={here}/>
  </div>
}

view Outgoing(here: Island, chosen: Pin?) {
  <section class="sheet outgoing" tabindex="-1">
    <h2>"Leave something for a friend"</h2>
    <p class="aside">
      "Pollen and wild seed cost you nothing. Any other seed leaves your tin, and grows into just what you see."
    </p>
    if chosen is some(pin) {
      <Answers here={here} pin={pin} key={pin.list.isle}/>
    } else {
      <ul class="specimens" tabindex="-1">
        for item in answers.postables(here) key item row_height 72 {
          <Specimen here={here} id={item.id} has_passport>
            <PostButton item={item} class="small"/>
          </Specimen>
        }
      </ul>
    }
  </section>
}

view Answers(here: Island, pin: Pin) {
  live best_first = answers.best_first(here, pin)
  live friend = pin.list.isle

  <header><h3>"For {@friend.name()}"</h3><PackButton friend={@friend}/></header>
  <ul class="specimens" tabindex="-1">
    for answer in @best_first row_height 96 {
      <Specimen here={here} id={answer.item.id} has_passport>
        view labels() { <WantedForms answer={answer}/> }
        <PostButton item={answer.item} friend={@friend} class="small"/>
      </Specimen>
    }
  </ul>
  if @best_first.is_empty() {
    <p>"Nothing that you could post has a form that they still want."</p>
  }
}
