import random
import test_tabs { BrowserTab, css }
import ../rules/code
import ../rules/forms { gene_name }
import ../rules/genes { Gene }
import ../rules/island { Island }
import ../rules/losses
import ../rules/parcel { Kind, Parcel }
import ../rules/register { Id }
import ../rules/samples {
  heart_hiding_flame, island_with, list_from, new_island, parcel_of, round_hiding_flame,
}
import ../visits {
  click_each, open_code, question_on, replace_unheard, restore, save_a_copy, save_of, saved_in,
  second_tab, store_save, visit,
}

with test_tabs

const wants_flame = "W222-2222-4222-2222-YG5"

const only_pollen_left = "It’s the last plant or seed with Flame petal. Only pollen would be left, and its seeds might not inherit that."

// No. 4 is in flower in bed 4.
fn island_growing(codes: [Str]) -> Island {
  var here = island_with(codes)
  here.sow(3, 3)
  here.sleep()
  here.water(3)
  here.sleep()
  here
}

test "digging up asks first only if something would be lost" {
  var here = new_island()
  _ = here.open(parcel_of(:seed, "55 44 22 22 00 22", [1]))
  here.sow(3, 3)
  here.pollinate(1, 1)
  tab = visit(here)
  tab.click("Bed 1: Veined Orchid Round")
  tab.click("Dig up")
  expect tab.is_visible("Sow bed 1")

  tab.click("Bed 2: Veined Coral Heart")
  tab.click("Dig up")
  expect tab.is_visible("Its pod will be lost.")
  tab.click("Cancel")
  tab.click("Close")
  expect tab.texts(css("#bed-2")) == ["Setting seed"]

  tab.click("Bed 4: Veined Orchid Flame")
  tab.click("Dig up")
  expect tab.is_visible("It’s the island’s only source of Flame petal.")
  tab.click("Dig up anyway")
  expect tab.is_visible("Sow bed 4")
}

test "digging up names a form that only the plant's pod has" {
  // The jar's last pinch is in bed 1.
  var here = new_island()
  jar = here.open(parcel_of(:pollen, "55 44 22 22 00 22", [1])) else panic("it's new")
  for bed in 0..3 { here.pollinate(bed, jar) }
  for bed in 1..3 { here.dig_up(bed, bed) }
  tab = visit(here)
  tab.click("Bed 1: Veined Orchid Round")
  tab.click("Dig up")
  expect tab.is_visible("Its pod will be lost. It’s the island’s only source of Flame petal.")
}

test "a plant isn't called the only source of a form if its pollen is in another's pod" {
  var here = new_island()
  here.sow(3, here.open(parcel_of(:seed, "05 44 22 22 00 22", [1])) else panic("it's new"))
  here.sleep()
  here.water(3)
  here.sleep()
  here.pollinate(0, 3)
  tab = visit(here)
  tab.click("Bed 4: Veined Orchid Round")
  tab.click("Dig up")
  expect tab.is_visible(
    "It’s the last plant or seed with Flame petal. Only pollen would be left, and its seeds might not inherit that."
  )
}

test "scattering a seed tells the forms that no jar has from those that one does" {
  var here = new_island()
  _ = here.open(parcel_of(:pollen, "55 44 22 22 00 22", [1]))
  _ = here.open(parcel_of(:seed, "55 45 22 22 00 22", [1]))
  tab = visit(here)
  tab.click("Passport No. 5")
  tab.click("Scatter")
  expect tab.is_visible(
    "It’s the island’s only source of Midnight color. It’s the last plant or seed with Flame petal. Only pollen would be left, and its seeds might not inherit that."
  )
  tab.click("Cancel")
  expect tab.texts(css(".seeds h2 small")) == ["1 seed"]
}

test "digging up the last plant with a form asks, though its pollen is in a pod" {
  set_time_limit(120s)
  tab = visit(island_growing([heart_hiding_flame]))
  click_each(tab, ["Cross bed 1", "Use pollen from No. 4", css("#bed-4 > .plain"), "Dig up"])
  expect question_on(tab) == only_pollen_left
  tab.click("Cancel")
  expect saved_in(tab).is_in_flower(3)
  click_each(tab, ["Dig up", "Dig up anyway"])
  expect tab.is_visible("Sow bed 4")
  expect not list_from(saved_in(tab)).has(Gene { feature: :petal, rank: 5 })
}

fn expect_flame_held_back(tab: BrowserTab) {
  open_code(tab, wants_flame)
  tab.click("Pack a bundle")
  expect tab.texts(css(".packing p"))[0]
    == "There’s nothing to pack. Every form that’s ready is held back."
  expect tab.texts(css(".held-back strong")) == ["Held back: Flame petal."]
  tab.click("Close")
}

test "a bundle holds back the last seed with a form, though a pod has its pollen" {
  set_time_limit(120s)
  tab = visit(island_growing([heart_hiding_flame, round_hiding_flame]))
  click_each(tab, ["Cross bed 1", "Use pollen from No. 4", css("#bed-4 > .plain"), "Dig up"])
  expect tab.count(css("dialog")) == 0 and tab.is_visible("Sow bed 4")
  expect_flame_held_back(tab)
}

test "so it does if a jar has the form, and posting that seed asks" {
  set_time_limit(120s)
  tab = visit(island_with([round_hiding_flame, "PHE7-7274-2EHM-XFT9"]))
  expect_flame_held_back(tab)
  tab.click("Post seed No. 4")
  expect question_on(tab) == only_pollen_left
}

// Only No. 5 is left of the seeds that this pollen sets on the wild plants.
fn island_with_one_seed_of(pollen: Str) -> Island {
  var here = island_with([pollen])
  for bed in 0..3 { here.pollinate(bed, 3) }
  here.sleep()
  for bed in 0..3 { _ = here.harvest(bed, [0, 0, 0]) }
  here.scatter([5, 6, 7, 8, 9, 10, 11, 12])
  here
}

test "a trade doesn't ask about a form that the offered seed brings" {
  tab = visit(island_with_one_seed_of("P4G7-7273-2322-2RBT"))
  click_each(tab, ["Jetty", "Trade No. 5"])
  expect question_on(tab) == ""
  expect tab.is_visible("The Dipped Saffron Lance seed is in your tin.")
}

test "it still asks about one that it doesn't bring" {
  tab = visit(island_with_one_seed_of("PPG7-7273-2322-2BG5"))
  click_each(tab, ["Jetty", "Trade No. 5"])
  expect tab.texts(css(".postcard h3")) == ["Dipped Saffron Lance"]
  expect question_on(tab) == "It’s the island’s only source of Flame petal."
}

const midnight = "It’s the island’s only source of Midnight color."
const flame_and_midnight = "It’s the island’s only source of Flame petal and Midnight color."

// Nos. 4 and 5 both have the Flame petal, and No. 5 has the Midnight color too.
fn island_with_two_flames() -> Island {
  island_with(["SPG7-7273-2322-2EK8", "SPP7-7273-2422-2NG7"])
}

test "a yes asks again if another tab has posted the other Flame meanwhile" {
  set_time_limit(120s)
  (tab, other) = (visit(island_with_two_flames()), second_tab())
  (screen, button, yes) = each(
    ("Barrel", "Post seed No. 5", "Post it anyway"),
    ("Passport No. 5", "Scatter", "Scatter anyway"),
  )
  click_each(tab, [screen, button])
  expect question_on(tab) == midnight
  click_each(other, ["Barrel", "Post seed No. 4"])
  expect question_on(other) == ""
  saved = saved_in(other)
  tab.click(yes)
  expect question_on(tab) == flame_and_midnight and saved_in(tab) == saved

  answer = each("Cancel", yes)
  tab.click(answer)
  expect question_on(tab) == "" and saved_in(tab).tin.has(4) == (answer == "Cancel")
}

test "a yes holds if another tab has only slept" {
  (tab, other) = (visit(island_with_two_flames()), second_tab())
  click_each(tab, ["Barrel", "Post seed No. 5"])
  other.click("Sleep")
  tab.click("Post it anyway")
  expect tab.is_visible("It’s in the barrel") and saved_in(tab).tin == [3]
}

test "a yes does nothing, and asks nothing more, if another tab has restored the very same island" {
  set_time_limit(120s)
  (tab, other) = (visit(island_with_two_flames()), second_tab())
  file = save_a_copy(tab)
  (screen, button, yes) = each(
    ("Barrel", "Post seed No. 5", "Post it anyway"),
    ("Passport No. 5", "Scatter", "Scatter anyway"),
  )
  click_each(tab, [screen, button])
  expect question_on(tab) == midnight
  other.click("How to play")
  restore(other, file.body)
  other.click("Restore")
  tab.click(yes)
  expect tab.count(css("dialog")) == 0
  expect saved_in(tab).tin == [3, 4] and saved_in(tab) == island_with_two_flames()
}

test "a yes to losing a form holds though the pollen that was to be left has gone" {
  set_time_limit(120s)
  (tab, other) = (visit(island_with([round_hiding_flame, "PHE7-7274-2EHM-XFT9"])), second_tab())
  click_each(tab, ["Barrel", "Post seed No. 4"])
  expect question_on(tab) == only_pollen_left
  for bed in 1..=3 {
    click_each(other, ["Cross bed {bed}", "Use pollen from No. 5"])
  }

  for bed in 1..=3 {
    click_each(other, [css("#bed-{bed} > .plain"), "Dig up"])
    expect question_on(other) == "Its pod will be lost."
    other.click("Dig up anyway")
  }

  tab.click("Post it anyway")
  expect question_on(tab) == "" and tab.texts(css(".code.written")) == ["SHE7-7274-25HM-X4J3-V6C"]
}

test "a yes to digging up asks again if a pod has been set meanwhile" {
  set_time_limit(120s)
  (tab, other) = (visit(island_growing([heart_hiding_flame])), second_tab())
  click_each(tab, [css("#bed-4 > .plain"), "Dig up"])
  expect question_on(tab) == "It’s the island’s only source of Flame petal."
  click_each(other, ["Cross bed 4", "Use pollen from No. 1"])
  tab.click("Dig up anyway")
  expect question_on(tab) == "Its pod will be lost. It’s the island’s only source of Flame petal."
  expect saved_in(tab).beds[3]?.mate() == 0
  tab.click("Dig up anyway")
  expect tab.is_visible("Sow bed 4")
}

test "a yes to one pod isn't a yes to the next, from other pollen" {
  set_time_limit(120s)
  var here = new_island()
  here.pollinate(0, 1)
  here.sleep()
  (tab, other) = (visit(here), second_tab())
  click_each(tab, [css("#bed-1 > .plain"), "Dig up"])
  click_each(other, ["Harvest bed 1", "Close", "Cross bed 1", "Use pollen from No. 3"])
  tab.click("Dig up anyway")
  expect tab.is_visible("Things have changed. Are you still sure?")
  expect question_on(tab) == "Its pod will be lost." and saved_in(tab).beds[0]?.mate() == 2
}

test "but it holds for the next pod from the same pollen" {
  set_time_limit(120s)
  (tab, other) = (visit(new_island()), second_tab())
  click_each(tab, [
    "Cross bed 1",
    "Use pollen from No. 2",
    "Sleep",
    css("#bed-1 > .plain"),
    "Dig up",
  ])
  expect question_on(tab) == "Its pod will be lost."
  click_each(other, ["Harvest bed 1", "Close", "Cross bed 1", "Use pollen from No. 2"])
  tab.click("Dig up anyway")
  expect question_on(tab) == "" and tab.is_visible("Sow bed 1") and saved_in(tab).tin == [3, 4, 5]
}

test "a trade on an island that's been replaced is reported, unless a question was open" {
  is_asked = each(true, false)
  here =
    island_with_one_seed_of(if is_asked { "PPG7-7273-2322-2BG5" } else { "P4G7-7273-2322-2RBT" })
  tab = visit(here)
  tab.click("Jetty")
  if is_asked { tab.click("Trade No. 5") }
  replace_unheard(tab, here)
  tab.click(if is_asked { "Trade it anyway" } else { "Trade No. 5" })
  expect tab.is_visible("Things have changed, so that trade wasn’t made.") == not is_asked
  expect question_on(tab) == "" and saved_in(tab) == here
}

test "a yes to a trade asks again if it now costs more, and holds if it costs less" {
  set_time_limit(120s)

  // No. 5 has the Flame petal and the Midnight color. No. 14 has just the Flame.
  var here = island_with_one_seed_of(code.write(parcel_of(:pollen, "55 55 22 22 00 22", [0])))
  _ = here.open(parcel_of(:seed, "55 44 22 22 00 22", [0]))
  tab = visit(here)
  click_each(tab, ["Jetty", "Trade No. 5"])
  expect question_on(tab) == midnight

  costs_more = each(true, false)
  if costs_more {
    here.scatter([13])
  } else {
    _ = here.open(parcel_of(:seed, "00 55 22 22 00 22", [0]))
  }

  store_save(tab, save_of(here))
  tab.click("Trade it anyway")
  expect question_on(tab) == if costs_more { flame_and_midnight } else { "" }
  expect saved_in(tab).tin.has(4) == costs_more
}

test "a tab that hasn't heard that the other Flame has gone still asks" {
  var here = island_with_two_flames()
  tab = visit(here)
  tab.click("Passport No. 4")
  here.scatter([4])
  store_save(tab, save_of(here), is_heard: false)
  tab.click(each("Post seed No. 4", "Scatter"))
  expect question_on(tab) == "It’s the island’s only source of Flame petal."
    and saved_in(tab) == here
}

test "a double click on one yes doesn't answer the next question too" {
  set_time_limit(120s)
  var here = island_with_two_flames()
  tab = visit(here)
  click_each(tab, ["Barrel", "Post seed No. 5"])
  here.scatter([3])
  store_save(tab, save_of(here))
  tab.double_click("Post it anyway")
  expect question_on(tab) == flame_and_midnight and saved_in(tab) == here
}

// Its genes are from the sailor's cargo, so that a trade may bring them back.
fn open_gift(edit here: Island, kind: Kind, edit dice: random.Rng) -> Id {
  cargo = copy here.visit.cargo
  genome =
    genes.cross(cargo[dice.below(cargo.size)].genome, here.genome(0), dice.below(genes.luck_count))
  here.open(Parcel { ..cargo[0], kind, genome }) else panic("it's new")
}

// It has a friend's plant, a pod, and six seeds from a jar that's been used up.
fn crowded_island(edit dice: random.Rng) -> Island {
  var here = new_island()
  here.sow(3, open_gift(edit here, :seed, edit dice))
  jar = open_gift(edit here, :pollen, edit dice)
  for bed in 0..3 { here.pollinate(bed, jar) }
  here.sleep()
  for bed in 0..2 {
    luck = dice.below(genes.luck_count)
    _ = here.harvest(bed, [luck, 4095 - luck, luck / 2])
  }

  here
}

// Returns the clicks for each way that there is to give something up.
fn ways_to_part(here: Island) -> List<List<Text>> {
  var ways = List<List<Text>>()
  for bed, plant in here.beds {
    if plant is not none {
      ways.push(["Garden", css("#bed-{bed + 1} > .plain"), "Dig up"])
    }
  }

  for seed in here.tin {
    number = "No. {seed + 1}"
    ways.push(["Garden", "Passport {number}", "Scatter"])
    ways.push(["Garden", "Passport {number}", "Post seed {number}"])
  }

  ways
}

test "any question names just what its move then costs" {
  set_time_limit(120s)
  var dice = random.new(each(1, 2, 3, 4))
  tab = visit(crowded_island(edit dice))
  loop {
    before = saved_in(tab)
    ways = ways_to_part(before)
    if ways.is_empty() { break }

    // The last seed goes to the sailor, since that's when most is at stake.
    if before.tin is [seed] and before.would_sailor_take(seed) {
      click_each(tab, ["Jetty", "Trade No. {seed + 1}"])
    } else {
      click_each(tab, ways[dice.below(ways.size)])
    }

    question = question_on(tab)
    if not question.is_empty() { tab.click(css("dialog.confirm button", showing: "anyway")) }
    if tab.count(css("dialog")) > 0 { tab.click("Close") }

    loss = losses.slow_loss(before, saved_in(tab))
    expect saved_in(tab) != before
    expect genes.all_genes().all(gene => question.contains(gene_name(gene)) == loss.names(gene))
    expect question.contains("Its pod") == not loss.pods.is_empty()
    expect question.contains("Only pollen") == not loss.left_in_pollen.is_empty()
  }
}
