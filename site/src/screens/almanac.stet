// How to play, and the ways to keep an island or start again.
import ../game
import ../navigation
import ../rules/island { Island }
import ./copies { RestoreCopy, SaveCopy }
import ./opening
import ./popup { Popup }
import ./questions

pub view Almanac(here: Island) {
  <Popup title="The islander’s almanac" class="roomy almanac">
    <section>
      <h3>"Growing"</h3>
      <p>
        "Sow a seed, and sleep. Water its bud, and sleep again, and it blooms. Nothing dies if you forget. "
        "Choose any plant to see its passport, or to dig it up."
      </p>
    </section>
    <section>
      <h3>"Crossing"</h3>
      <p>
        "A plant has two genes for each of its six features. It shows one, and hides the other. A seed gets one "
        "from each parent, so a plant that’s crossed with itself shows a hidden form in one seed out of four. "
        "A ✦ on a plant, or gold on a name, marks a form that your herbarium needs."
      </p>
    </section>
    <section>
      <h3>"Swapping"</h3>
      <p>
        "Breeding never makes a new gene. To get one, open a friend’s code at the barrel, or trade at the jetty, "
        "where a new sailor ties up every three days."
      </p>
    </section>
    <section>
      <h3>"Want lists"</h3>
      <p>
        "“Ask a friend”, at the barrel or the herbarium, gives a code for the forms that you need. Open a friend’s "
        "to pin it at the barrel. Each form on it is sent, ready to post, not ready (it’s elsewhere on your island) "
        "or not here. While that friend is chosen, the barrel lists just what they still want, and posting it "
        "there marks it sent. Their next list replaces this one."
      </p>
    </section>
    <section>
      <h3>"Bundles"</h3>
      <p>
        "“Pack a bundle” gathers all that’s ready for the chosen friend, and asks before it posts. It holds back "
        "your last seed with any form that you haven’t pressed, unless a plant has it too. Send them the links, to open one at a time."
      </p>
    </section>
    <section>
      <h3>"Tidying the log"</h3>
      <p>
        "“Remove” takes a row out of the barrel’s log, and “Clear the log” takes them all. A seed that you posted "
        "from your tin exists only as its code, so you’re asked first. Codes that you’ve sent still work, and those "
        "that you’ve opened stay used. A removed parcel is no longer marked sent on a friend’s want list."
      </p>
    </section>
    <p class="aside">
      "Your island is saved in this browser, and nowhere else. Save a copy to keep it safe, or to take it to another device."
    </p>
    <div class="row">
      <SaveCopy here={here}/>
      <RestoreCopy/>
      <button class="danger" on.click={await ask_to_leave(here.home().name())}>
        "Leave this island for good"
      </button>
    </div>
  </Popup>
}

fn ask_to_leave(take name: Text) {
  detail = "Its plants, seeds and herbarium will be lost. Codes that you’ve sent will still work."
  agreed = await questions.confirm("Leave {name}?", detail, "Leave") else return
  navigation.go_to(:garden)
  opening.edit_draft("")
  game.abandon(agreed)
}
