// What surrounds every screen once an island is settled.
import icons { Icon }
import widgets/toasts
import ../art/scenery { Barrel }
import ../game
import ../rules/island { Island }
import ../words
import ./garden { Garden }
import ./popups { Popups }

fn sleep_till_morning() {
  new_forms = game.sleep()
  if not new_forms.is_empty() {
    toasts.show("Pressed for the herbarium: {words.list_genes(new_forms)}.", kind: :success)
  }
}

pub view Frame(here: Island) {
  <div class="frame">
    <header class="masthead">
      <div class="title">
        <Barrel/>
        <div><p class="eyebrow">"The Seed Barrel"</p><h1>{here.home().name()}</h1></div>
      </div>
      <div class="calendar">
        <span class="day" role="status">"Day {here.day}"</span>
        <button class="primary" on.click={sleep_till_morning()}>
          <Icon name={icons.moon}/>"Sleep"
        </button>
      </div>
    </header>
    <main><Garden here={here}/></main>
    <Popups here={here}/>
  </div>
}
