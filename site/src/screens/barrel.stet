// The mail barrel, where codes are made and opened.
import ../art/scenery { Barrel }
import ../navigation
import ../rules/island { Island }
import ../rules/prospects
import ./logbook { Logbook }
import ./opening { CodeForm }
import ./pinboard { Pinboard }
import ./posting { PostPollen, PostSeed }
import ./specimen { Specimen }

pub view MailBarrel(here: Island) {
  live pin = if navigation.friend is some(friend) { here.board.find(friend) } else { none }

  <div class="mail">
    <section class="sheet incoming">
      <div class="barrel-words">
        <Barrel/>
        <div>
          <h2>"Open a parcel or a list"</h2>
          <p class="aside">
            "Passing ships leave mail in this barrel, and carry off whatever is going their way. Each parcel opens once on each island."
          </p>
        </div>
      </div>
      <CodeForm here={here}/>
    </section>
    <Pinboard here={here} chosen={@pin}/>
    <Outgoing here={here}/>
    <Logbook here={here}/>
  </div>
}

view Outgoing(here: Island) {
  <section class="sheet outgoing">
    <h2>"Leave something for a friend"</h2>
    <p class="aside">
      "Pollen costs you nothing. A seed leaves your tin, and grows into just what you see."
    </p>
    <ul class="specimens" tabindex="-1">
      for flower in here.flowers() {
        <Specimen here={here} id={flower} has_passport>
          <PostPollen id={flower} class="small"/>
        </Specimen>
      }
      for seed in prospects.seeds_by_promise(here) row_height 72 {
        <Specimen here={here} id={seed} has_passport>
          <PostSeed here={here} id={seed} class="small"/>
        </Specimen>
      }
    </ul>
    if here.flowers().is_empty() and here.tin.is_empty() {
      <p>"Nothing is in flower, and your tin is empty. Sow some wild seed in the garden."</p>
    }
  </section>
}
