// A family tree, in which any ancestor can be chosen.
import ../art/flower { Bloom }
import ../rules/forms { flower_name }
import ../rules/island { Island }
import ../rules/register { Id }
import ../words

pub view Pedigree(here: Island, id: Id, on.choose: Id) {
  passport = here.passport(id)

  match passport.origin {
    :bred(_, _) => <div class="pedigree">
      <div class="child"><Bloom genome={passport.genome}/></div>
      <Parents here={here} child={id} depth={2} on.choose={on.choose(value)}/>
    </div>
    :wild => <p class="aside">"Its kind grew on {here.home().name()} before anyone came."</p>
    :arrived(kind, sender) => <p class="aside">
      "It came over the sea as {kind.name}. The record of its parents is kept on {sender.name()}."
    </p>
  }
}

view Parents(here: Island, child: Id, depth: Int, on.choose: Id) {
  :bred(mother, father) = here.passport(child).origin else return

  <ul class="parents">
    for (part, parent) in [("Seed parent", mother), ("Pollen parent", father)] key part {
      <li>
        <Ancestor here={here} id={parent} part={part} on.click={on.choose(parent)}/>
        if depth > 1 {
          <Parents here={here} child={parent} depth={depth - 1} on.choose={on.choose(value)}/>
        }
      </li>
    }
  </ul>
}

view Ancestor(here: Island, id: Id, part: Str, ...button) {
  live name = flower_name(here.genome(id))

  <button
    class="plain ancestor"
    aria-label="{part}: {@name}, {words.number_of(id)}"
    title="{part}: {@name}"
    ...
  >
    <Bloom genome={here.genome(id)}/>
    <small>{words.number_of(id)}</small>
  </button>
}
