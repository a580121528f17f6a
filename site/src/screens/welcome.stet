// The first screen, where a player chooses an island.
import icons { Icon }
import ../art/flower { Portrait }
import ../art/scenery { Barrel, Seascape }
import ../game
import ../rules/forms { flower_name }
import ../rules/isles { Isle }
import ./copies { RestoreCopy }
import ./opening

fn random_isle() -> Isle { Isle.numbered(Random.below(isles.isle_count)) }

pub view Welcome() {
  var isle = random_isle()

  <main class="welcome">
    <div class="welcome-words">
      <Barrel/>
      <h1>"The Seed Barrel"</h1>
      <p class="lead">"The wanderflower has 36 forms, and only nine grow wild on your island."</p>
      <p>
        "Cross your flowers, and leave pollen or seeds in the sailors’ mail barrel. It gives you a short "
        "code to send to a friend, and their codes bring you what grows on their shore. If nobody writes, "
        "there’s always a sailor at the jetty."
      </p>
      if game.is_unreadable {
        <p class="alert warning" role="alert">
          "The island that was saved in this browser can’t be read. If you settle again, a copy of it is kept."
        </p>
      }
      if opening.has_draft {
        <p class="alert" role="status">
          "A friend has sent you {if opening.is_draft_a_want_list { "a want list" } else { "a parcel" }}. "
          "Settle an island, and it’ll be waiting in your barrel."
        </p>
      }
      <div class="landfall">
        <p class="eyebrow">"Land ho!"</p>
        <h2 aria-live="polite">{@isle.name()}</h2>
        <div class="row">
          <button class="primary" on.click={game.settle(@isle)}>"Settle here"</button>
          <button on.click={@isle = random_isle()}><Icon name={icons.sailboat}/>"Sail on"</button>
        </div>
      </div>
      <div class="row"><span class="aside">"Have an island already?"</span><RestoreCopy/></div>
    </div>
    <div class="scene">
      <Seascape/>
      <ul class="wild-plants" aria-label="What grows wild here" key={@isle.number()}>
        for i, genome in @isle.wild_plants() key i {
          <li><Portrait genome={genome}/><span class="tag">{flower_name(genome)}</span></li>
        }
      </ul>
    </div>
  </main>
}
