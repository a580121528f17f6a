import test_tabs { css }
import ../rules/samples { new_island, parcel_of }
import ../visits { save_text_in, visit }

with test_tabs

test "two flowers are crossed, and a seed from their pod is sown" {
  tab = visit(new_island())
  tab.click("Cross bed 1")
  tab.click("Use pollen from No. 2")
  expect tab.texts(css("#bed-1")) == ["Setting seed"] and tab.is_focused(css("#bed-1"))
  tab.click("Sleep")
  tab.click("Harvest bed 1")

  // Round hides Heart, and Coral hides Orchid.
  expect tab.texts(css(".packet strong")) == ["Veined Coral Round"; 3]
  expect tab.count(css(".packet .color-coral use[href='#petal-round-veined']")) == 3 * 14
  tab.click("Sow No. 5 now")
  expect tab.texts(css(".packet button")) == ["Sow now", "Sown", "Sow now"]
  tab.click("Close")
  expect tab.texts(css(".seeds small")) == ["2 seeds", "No. 6 · Bred here", "No. 4 · Bred here"]
  expect tab.texts(css("#bed-4")) == ["Sprouting"] and tab.texts(css("#bed-1")) == ["Cross"]
}

test "each source of pollen says what it could bring, with the best first" {
  var here = new_island()
  _ = here.open(parcel_of(:pollen, "11 35 22 22 00 22", [1]))
  tab = visit(here)
  tab.click("Cross bed 3")
  expect tab.texts(css(".donors small")) == [
    "No. 4 · Jar with 3 pinches",
    "No. 3 · Its own pollen",
    "No. 1 · In the garden",
    "No. 2 · In the garden",
  ]
  expect tab.texts(css(".donors .label")) == [
    "Lance petal: every seed",
    "Lagoon color: 2 in 4",
    "May hide Midnight color",
    "May hide Tendril leaf",
    "Tendril leaf: 1 in 4",
    "May hide Tendril leaf",
    "May hide Tendril leaf",
  ]
}

test "a cross that's given up changes nothing" {
  tab = visit(new_island())
  saved = save_text_in(tab)
  tab.click("Cross bed 1")
  tab.press("escape")
  expect tab.count(css("dialog")) == 0 and save_text_in(tab) == saved
}

test "a seed goes in the bed that was chosen, and its new forms are announced when it blooms" {
  var here = new_island()
  _ = here.open(parcel_of(:seed, "55 35 22 22 00 22", [1]))
  tab = visit(here)
  expect tab.texts(css(".seeds .label"))
    == ["New: Flame petal", "New: Lagoon color", "Hides Midnight color"]
  tab.click("Sow bed 7")
  tab.click(css("dialog .seeds button.small"))
  tab.click("Sleep")
  tab.click("Water bed 7")
  tab.click("Sleep")
  expect tab.is_visible("Pressed for the herbarium: Flame petal and Lagoon color.")
}

test "the seeds of one pod each have their own luck" {
  var here = new_island()
  _ = here.open(parcel_of(:pollen, "13 05 13 04 15 03", [1]))
  here.pollinate(0, 3)
  here.sleep()
  tab = visit(here)
  tab.click("Harvest bed 1")
  expect Set.of(tab.texts(css(".packet .labels"))).size > 1
}

// If some of the luck were never drawn, a hidden form might never come out. Each comes out in one
// seed of four, and these pods have 24.
test "the hidden form of every feature can be brought out" {
  set_time_limit(120s)
  var here = new_island()
  for bed in 0..8 {
    here.dig_up(bed, bed)
    here.sow(bed, here.open(parcel_of(:seed, "05 05 05 05 05 05", [bed])) else panic("it's new"))
  }

  here.sleep()
  for bed in 0..8 { here.water(bed) }
  here.sleep()
  for bed in 0..8 { here.pollinate(bed, 3) }
  here.sleep()
  tab = visit(here)
  var new_forms = Set<Text>()
  for bed in 1..=8 {
    tab.click("Harvest bed {bed}")
    for label in tab.texts(css(".packet .label.new")) { new_forms.add(label) }
    tab.click("Close")
  }

  expect new_forms == Set.of([
    "New: Flame petal", "New: Midnight color", "New: Peacock marking", "New: Pompon crown",
    "New: Lantern eye", "New: Tendril leaf",
  ])
}
