// The friends' want lists that are pinned at the barrel.
import icons { Icon }
import ../game
import ../navigation
import ../rules/answers { Wanted }
import ../rules/board { Pin }
import ../rules/code
import ../rules/island { Island }
import ../rules/isles { Isle }
import ./asking { AskButton, FormTile, ListHeading }
import ./sharing { LoggedCode }

pub view Pinboard(here: Island, chosen: Pin?) {
  live friends = here.board.pins.map(pin => pin.list.isle).sorted_by(isle => isle.name())

  fn choose(name: Str) {
    navigation.choose_friend(@friends.first_where(isle => isle.name() == name))
  }

  <section class="sheet pinboard" tabindex="-1">
    <header><h2>"Want lists"</h2><AskButton/></header>
    if @friends.is_empty() {
      <p class="aside">
        "Open a friend’s want list to pin it here, and see what you can send them."
      </p>
    } else {
      <label>
        "Friend"
        <select value={chosen?.list.isle.name() else ""} on.change={choose(value)}>
          <option value="">"None chosen ({@friends.size} pinned)"</option>
          for friend in @friends key friend {
            <option value={friend.name()}>{friend.name()}</option>
          }
        </select>
      </label>
    }
    if chosen is some(pin) { <PinnedList here={here} pin={pin}/> }
  </section>
}

view PinnedList(here: Island, pin: Pin) {
  live all = answers.standings(here, pin)

  <header>
    <ListHeading list={pin.list}/>
    <button class="ghost small" on.click={game.take_down(pin.list)}>
      <Icon name={icons.pin_off}/>"Take down"
    </button>
  </header>
  <Group
    class="ready"
    title="Ready"
    note="to post now"
    forms={@all.filter(it => it.standing == :ready)}
  />
  <Group
    class="sent"
    title="Sent"
    note="with these codes"
    forms={@all.filter(it => it.standing is :sent(_))}
  />
  <Group
    class="not-ready"
    title="Not ready"
    note="still growing, or in a pod or a jar"
    forms={@all.filter(it => it.standing == :not_ready)}
  />
  <Group
    class="not-here"
    title="Not here"
    note="nothing of yours carries them"
    forms={@all.filter(it => it.standing == :not_here)}
  />
}

view Group(title: Str, note: Str, forms: [Wanted], ...div) {
  if forms.is_empty() { return }

  <div ...>
    <h4>"{title} " <small>"{note} · {forms.size}"</small></h4>
    <ul class="forms">
      for wanted in forms {
        <FormTile gene={wanted.gene}>
          if wanted.standing is :sent(sent) { <LoggedCode written={code.write(sent)}/> }
        </FormTile>
      }
    </ul>
  </div>
}
