// What surrounds every screen once an island is settled.
import icons { Icon }
import widgets/tabs
import widgets/toasts
import ../art/scenery { Barrel }
import ../game
import ../navigation { Place }
import ../rules/genes
import ../rules/island { Island }
import ../words
import ./barrel { MailBarrel }
import ./collection { Collection }
import ./garden { Garden }
import ./jetty { Jetty }
import ./popups { Popups }
import ./sea_chart { SeaChart }

table icon_for(place: Place) -> icons.Drawing {
  :garden    => icons.flower_2
  :barrel    => icons.mail
  :jetty     => icons.sailboat
  :herbarium => icons.book_open
  :chart     => icons.compass
}

fn sleep_till_morning() {
  new_forms = game.sleep()
  if new_forms.is_empty() { return }
  toasts.show("Pressed for the herbarium: {words.list_genes(new_forms)}.", kind: :success)
  if game.current is some(here) and here.herbarium.is_complete() { navigation.go_to(:herbarium) }
}

pub view Frame(here: Island) {
  <div class="frame">
    <header class="masthead">
      <div class="title">
        <Barrel/>
        <div><p class="eyebrow">"The Seed Barrel"</p><h1>{here.home().name()}</h1></div>
      </div>
      <tabs.Tabs
        id="places"
        aria-label="Places"
        items={Place.all}
        selected={navigation.place}
        on.select={navigation.go_to(value)}
      >
        view label(place) { <Icon name={icon_for(place)}/> {place.label} }
      </tabs.Tabs>
      <div class="calendar">
        <div>
          <p class="day" role="status">"Day {here.day}"</p>
          <p class="tally">"{here.herbarium.pressings.size} of {genes.gene_count} forms"</p>
        </div>
        <button class="primary" on.click={sleep_till_morning()}>
          <Icon name={icons.moon}/>"Sleep"
        </button>
        <button
          class="ghost icon"
          aria-label="How to play"
          title="How to play"
          on.click={navigation.show(:almanac)}
        >
          <Icon name={icons.circle_question_mark}/>
        </button>
      </div>
    </header>
    <main>
      <tabs.Panel id="places">
        match navigation.place {
          :garden => <Garden here={here}/>
          :barrel => <MailBarrel here={here}/>
          :jetty => <Jetty here={here}/>
          :herbarium => <Collection here={here}/>
          :chart => <SeaChart here={here}/>
        }
      </tabs.Panel>
    </main>
    <Popups here={here}/>
  </div>
}
