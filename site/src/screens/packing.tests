import test_tabs { BrowserTab, css }
import ../rules/backup
import ../rules/parcel { Kind }
import ../rules/samples { asked_by_gannet, flame, gannet, hidden_flames, new_island, parcel_of }
import ../rules/wants { WantList }
import ../visits {
  click_each, leave, postables_on, restore, save_of, save_text_in, second_tab, store_save, tally_of,
  visit,
}

with test_tabs

const nothing_posted =
  "Another tab has changed the island or what would be packed, so nothing was posted. ×"

fn pack_on(here: Island) -> BrowserTab {
  tab = visit(here)
  tab.click("Barrel")
  tab.type("Friend", "Little Gannet Isle")
  tab.click("Pack a bundle")
  tab
}

fn preview(tab: BrowserTab) -> List<Text> {
  tab.texts(css(".packing .specimen small, .leaving, .held-back strong"))
}

test "a bundle holds back what's only in a last seed, until that blooms" {
  set_time_limit(120s)
  tab = pack_on(asked_by_gannet([flame]))
  expect preview(tab) == [
    "No. 3 · Wild seed",
    "No. 1 · Wild seed",
    "No. 2 · Wild seed",
    "No seed will leave your tin.",
    "Held back: Flame petal, Peacock marking, Simple crown, Starfish eye, Whiskers eye and Blade leaf.",
  ]
  tab.click("Cancel")
  expect save_text_in(tab) == save_of(asked_by_gannet([flame]))

  click_each(tab, [
    "Garden", "Sow No. 4", "Sleep", "Water bed 4", "Sleep", "Barrel", "Pack a bundle",
  ])

  expect preview(tab)
    == ["No. 4 · Pollen", "No. 3 · Wild seed", "No. 1 · Wild seed", "No seed will leave your tin."]
  tab.click("Post 3 parcels")
  codes: List<Text> = ["PPEM-3925-254J-3C2E", "S7G7-72K2-244J-3XQZ", "S2G7-7272-224J-3B2X"]
  expect tab.texts(css(".bundled .code")) == codes
  tab.click("Copy all links")
  links = (tab.copied() else "").lines().map(link => "{link}")
  expect links.map(link => "{link.cut('#').1 else ""}") == codes
  expect links.all(link => link.starts_with("http")) and tab.is_visible("Copied 3 links.")
  tab.click("Close")
  expect tab.texts(css(".logbook .code")).sorted() == (codes + ["{flame}"]).sorted()
  expect tally_of(tab) == [14, 0, 0, 13] and postables_on(tab).is_empty()
  tab.click("Pack a bundle")
  expect tab.texts(css(".packing p"))
    == ["There’s nothing to pack. None of the forms that they still want is on your island."]
}

test "a bundle takes one of two seeds with the Flame, even if another tab has played on" {
  set_time_limit(120s)
  tab = pack_on(asked_by_gannet(hidden_flames))
  expect postables_on(tab)[..3] == ["seed 4", "seed 5", "seed 3"]
  expect preview(tab) == [
    "No. 4 · Seed from the tin",
    "No. 1 · Wild seed",
    "No. 2 · Wild seed",
    "No. 4 will leave your tin.",
  ]

  meanwhile = each("nothing", "heard", "unheard")
  var slept = asked_by_gannet(hidden_flames)
  slept.sleep()
  if meanwhile != "nothing" {
    store_save(tab, save_of(slept), is_heard: meanwhile == "heard")
  }

  tab.click("Post 3 parcels")
  expect tab.count(css(".bundled .code")) == 3
  tab.click("Close")
  expect tally_of(tab)[0] == 9
  tab.click("Garden")
  expect tab.count(css(".seeds .specimen")) == 1 and tab.is_visible("Sow No. 5")
}

test "a yes posts nothing if another tab has posted the other Flame, heard of or not" {
  set_time_limit(120s)
  tab = pack_on(asked_by_gannet(hidden_flames))
  is_heard = each(true, false)
  other = if is_heard {
    second_tab()
  } else {
    visit(asked_by_gannet(hidden_flames), browser: "apart")
  }

  click_each(other, ["Passport No. 5", "Post seed No. 5"])
  saved = save_text_in(other) else panic("it has posted")
  if not is_heard { store_save(tab, saved, is_heard: false) }

  tab.click("Post 3 parcels")
  expect tab.texts(css(".toast")) == [nothing_posted] and tab.count(css("dialog")) == 0
  expect save_text_in(tab) == saved and postables_on(tab)[0] == "seed 4"
  tab.click("Pack a bundle")
  expect preview(tab) == [
    "No. 3 · Wild seed",
    "No. 1 · Wild seed",
    "No. 2 · Wild seed",
    "No seed will leave your tin.",
    "Held back: Flame petal.",
  ]
}

test "nor if it has left, restored the very same island, taken the list down or sent the bundle" {
  set_time_limit(120s)
  (tab, other) = (pack_on(asked_by_gannet(hidden_flames)), second_tab())
  meanwhile = each("leaves", "restores", "takes down", "sends")
  if meanwhile == "leaves" {
    leave(other)
  } else if meanwhile == "restores" {
    other.click("How to play")
    restore(other, backup.write(asked_by_gannet(hidden_flames)))
    other.click("Restore")
  } else {
    other.click("Barrel")
    other.type("Friend", "Little Gannet Isle")
    other.click(if meanwhile == "sends" { "Pack a bundle" } else { "Take down" })
    if meanwhile == "sends" { other.click("Post 3 parcels") }
  }

  saved = save_text_in(other)
  tab.click("Post 3 parcels")
  expect tab.texts(css(".toast")) == [nothing_posted] and save_text_in(tab) == saved
}

test "with nothing to pack, it says why" {
  (kind, place, reason) = each(
    (Kind.seed, 5, "Every form that’s ready is held back."),
    (Kind.pollen, 5, "What you have for them isn’t ready to post: Flame petal."),
    (Kind.seed, 0, "Every form on their list has been sent."),
  )

  // The list has one petal: the Flame, or the Round, which wild seed No. 1 answers.
  var here = new_island(), ticks = [false; 36]
  ticks[place] = true
  _ = here.open(parcel_of(kind, "55 44 22 22 00 22", [1]))
  _ = here.pin(WantList { isle: gannet().home(), day: 1, ticks })
  _ = answers.post(edit here, island.Postable { kind: :seed, id: 0 }, gannet().home())
  tab = pack_on(here)
  expect tab.texts(css(".packing p"))[0] == "There’s nothing to pack. {reason}"
  expect tab.count(css(".packing .primary")) == 0
}

test "nothing panics under random steps that begin at a bundle" {
  set_time_limit(120s)
  tab = pack_on(asked_by_gannet(hidden_flames))
  tab.click(each("Post 3 parcels", "Cancel"))
  tab.run_random_steps(40)
  expect tab.count(css("h1")) == 1
}
