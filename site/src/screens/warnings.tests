import test_tabs { BrowserTab, css }
import ../rules/genes { Gene }
import ../rules/island { Island }
import ../rules/samples { list_from, parcel_in }
import ../visits { new_island, open_code, saved_in, visit }

with test_tabs

// These two seeds hide the Flame petal, and have nothing else that the island lacks.
const heart = "SKG7-72K4-2DHM-X2MX"
const round = "SHE7-7274-2EHM-XJWC"
const wants_flame = "W222-2222-4222-2222-YG5"

const only_pollen_left = "It’s the last plant or seed with Flame petal. Only pollen would be left, and its seeds might not inherit that."

fn island_with(codes: [Str]) -> Island {
  var here = new_island()
  for written in codes { _ = here.open(parcel_in(written)) }
  here
}

// No. 4 is in flower in bed 4.
fn island_growing(codes: [Str]) -> Island {
  var here = island_with(codes)
  here.sow(3, 3)
  here.sleep()
  here.water(3)
  here.sleep()
  here
}

fn click_each(tab: BrowserTab, labels: [Str]) {
  for label in labels { tab.click(label) }
}

fn question_on(tab: BrowserTab) -> Text { tab.texts(css("dialog.confirm p")).join(" ") }

test "digging up the last plant with a form asks, though its pollen is in a pod" {
  set_time_limit(120s)
  tab = visit(island_growing([heart]))
  click_each(tab, ["Cross bed 1", "Use pollen from No. 4", css("#bed-4 > .plain"), "Dig up"])
  expect question_on(tab) == only_pollen_left
  tab.click("Cancel")
  expect saved_in(tab).is_in_flower(3)
  click_each(tab, ["Dig up", "Dig up anyway"])
  expect tab.is_visible("Sow bed 4")
  expect not list_from(saved_in(tab)).has(Gene { feature: :petal, rank: 5 })
}

fn expect_flame_held_back(tab: BrowserTab) {
  open_code(tab, wants_flame)
  tab.click("Pack a bundle")
  expect tab.texts(css(".packing p"))[0]
    == "There’s nothing to pack. Every form that’s ready is held back."
  expect tab.texts(css(".held-back strong")) == ["Held back: Flame petal."]
  tab.click("Close")
}

test "a bundle holds back the last seed with a form, though a pod has its pollen" {
  set_time_limit(120s)
  tab = visit(island_growing([heart, round]))
  click_each(tab, ["Cross bed 1", "Use pollen from No. 4", css("#bed-4 > .plain"), "Dig up"])
  expect tab.count(css("dialog")) == 0 and tab.is_visible("Sow bed 4")
  expect_flame_held_back(tab)
}

test "so it does if a jar has the form, and posting that seed asks" {
  set_time_limit(120s)
  tab = visit(island_with([round, "PHE7-7274-2EHM-XFT9"]))
  expect_flame_held_back(tab)
  tab.click("Post seed No. 4")
  expect question_on(tab) == only_pollen_left
}

// Only No. 5 is left of the seeds that this pollen sets on the wild plants.
fn island_with_one_seed_of(pollen: Str) -> Island {
  var here = island_with([pollen])
  for bed in 0..3 { here.pollinate(bed, 3) }
  here.sleep()
  for bed in 0..3 { _ = here.harvest(bed, [0, 0, 0]) }
  here.scatter([5, 6, 7, 8, 9, 10, 11, 12])
  here
}

test "a trade doesn't ask about a form that the offered seed brings" {
  tab = visit(island_with_one_seed_of("P4G7-7273-2322-2RBT"))
  click_each(tab, ["Jetty", "Trade No. 5"])
  expect question_on(tab) == ""
  expect tab.is_visible("The Dipped Saffron Lance seed is in your tin.")
}

test "it still asks about one that it doesn't bring" {
  tab = visit(island_with_one_seed_of("PPG7-7273-2322-2BG5"))
  click_each(tab, ["Jetty", "Trade No. 5"])
  expect tab.texts(css(".postcard h3")) == ["Dipped Saffron Lance"]
  expect question_on(tab) == "It’s the island’s only source of Flame petal."
}
