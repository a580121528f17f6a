// The jetty, where a sailor trades a seed for a seed.
import widgets/toasts
import ../art/crew { Face, Ship }
import ../art/flower { Bloom }
import ../game
import ../rules/forms { flower_name, gene_name }
import ../rules/island { Island }
import ../rules/parcel { Parcel }
import ../rules/prospects
import ../rules/register { Id }
import ../rules/sailors
import ../words
import ./postcard { Postcard }
import ./specimen { Specimen }
import ./warnings { with_consent }

pub view Jetty(here: Island) {
  <div class="jetty">
    <Introduction here={here}/>
    if here.offer() is some(offer) {
      <Offer here={here} offer={offer}/>
      <Price here={here} offer={offer}/>
    } else {
      <p class="sheet sold-out">
        "“That’s my hold emptied! Grow them well, and I’ll look for them next time round.”"
      </p>
    }
  </div>
}

view Introduction(here: Island) {
  live sailor = here.visit.sailor
  live nights = here.nights_in_port()

  <section class="harbor">
    <Face sailor={@sailor}/>
    <div class="hail">
      <h2>"{@sailor.label}, of the " <i>{@sailor.ship}</i></h2>
      <p class="greeting">"“{@sailor.greeting}”"</p>
      <p class="aside">
        if @nights == 1 { "Sails tonight" } else { "Sails after {@nights} more nights" }
        ", and another ship takes the berth."
      </p>
    </div>
    <Ship sailor={@sailor}/>
  </section>
}

view Offer(here: Island, offer: Parcel) {
  live lacking = sailors.lacking_in(offer.genome, here.genomes_including_pollen())
  live others = here.visit.cargo.filter(seed => seed != offer)

  <section class="sheet offer">
    <h2>"On offer"</h2>
    <p class="pitch">
      if @lacking.is_empty() {
        "“You have every gene in my hold already, but this one’s a beauty.”"
      } else {
        "“You’ve nothing here with "
        <strong>{words.list_genes(@lacking)}</strong>
        ". This seed has.”"
      }
    </p>
    <Postcard sent={offer} collection={here.herbarium}/>
    if not @others.is_empty() {
      <h3 class="eyebrow">"Also in the hold"</h3>
      <ul class="hold">
        for seed in @others key seed {
          <li><Bloom genome={seed.genome}/>{flower_name(seed.genome)}</li>
        }
      </ul>
    }
  </section>
}

view Price(here: Island, offer: Parcel) {
  live payments =
    prospects.seeds_by_promise(here).reversed().filter(seed => here.would_sailor_take(seed))

  <section class="sheet price" tabindex="-1">
    <h2>"In return"</h2>
    <p class="pitch">
      if here.visit.wish is some(wish) {
        "“For this one, I want a seed of your own breeding that will show "
        <strong>{gene_name(wish)}</strong>
        ".”"
      } else {
        "“I’ll take any seed of your own breeding.”"
      }
    </p>
    <ul class="specimens">
      for seed in @payments row_height 72 {
        <Specimen here={here} id={seed} has_passport>
          <button
            class="small"
            aria-label="Trade {words.number_of(seed)}"
            on.click={await trade(seed, offer)}
          >
            "Trade"
          </button>
        </Specimen>
      }
    </ul>
    if @payments.is_empty() {
      <p class="aside">
        if here.nights_in_port() == 1 {
          "You have no such seed in your tin, and this ship will sail before a new pod could ripen. The next sailor will take any seed that you breed."
        } else {
          "You have no such seed in your tin. Cross two flowers in the garden, and harvest the pod in the morning."
        }
      </p>
    }
  </section>
}

fn trade(payment: Id, take offer: Parcel) {
  await with_consent("Trade it", agreed => {
    if game.trade(payment, offer, agreed) is not none {
      toasts.show("The {flower_name(offer.genome)} seed is in your tin.", kind: :success)
    } else {
      toasts.show("Things have changed, so that trade wasn’t made.", kind: :warning)
    }
  })
}
