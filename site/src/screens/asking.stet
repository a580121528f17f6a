// Asking a friend for the forms that the island needs.
import icons { Icon }
import ../art/flower { Detail }
import ../art/stamp { Stamp }
import ../navigation
import ../rules/code
import ../rules/forms { gene_name, look_of }
import ../rules/genes { Gene, Genome }
import ../rules/island { Island }
import ../rules/wants { WantList }
import ../words
import ./popup { Popup }
import ./sharing { CodeToSend }

pub view AskButton() {
  <button on.click={navigation.show(:asking)}>
    <Icon name={icons.scroll_text}/>"Ask a friend"
  </button>
}

pub view Asking(here: Island) {
  <Popup title="Your want list" class="roomy asking">
    if wants.list_of(here) is some(list) {
      <ListHeading list={list}/>
      <p class="aside">
        "Send this code to a friend, and their barrel will show what they can post for you. It has the "
        "forms that you haven’t pressed, and that nothing on your island carries."
      </p>
      <CodeToSend written={code.write_list(list)}/>
      <ul class="forms">
        for gene in list.forms() key gene { <FormTile gene={gene}/> }
      </ul>
    } else {
      <p>"There’s nothing to ask for. Every form is either pressed or already on your island."</p>
    }
  </Popup>
}

pub view ListHeading(list: WantList) {
  <div class="list-heading">
    <Stamp isle={list.isle}/>
    <div>
      <h3>{list.isle.name()}</h3>
      <p class="aside">
        "Asked for {list.forms().size.with_noun("form", "forms")} on {words.day_of(list)}"
      </p>
    </div>
  </div>
}

pub view FormTile(gene: Gene, children: view() = view() {}) {
  <li class="form">
    <Detail feature={gene.feature} look={look_of(Genome.plain_but_for(gene))}/>
    <div><span class="form-name">{gene_name(gene)}</span>children()</div>
  </li>
}
