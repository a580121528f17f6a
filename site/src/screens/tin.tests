import test_tabs { css }
import ../rules/samples { flame, island_with_a_family, new_island, parcel_of }
import ../visits { click_each, leave_and_settle_again, open_code, saved_in, second_tab, visit }

with test_tabs

test "the tin has seeds that show a new form first, then those that hide one, and then the rest" {
  var here = new_island()
  for petals in ["55", "05", "00"] {
    _ = here.open(parcel_of(:seed, "{petals} 44 22 22 00 22", [0]))
  }

  tab = visit(here)
  expect tab.texts(css(".seeds li small"))
    == [4, 5, 6].map(n => "No. {n} · From Little Gannet Isle")
}

test "a tin of hundreds of seeds draws only those in view, and can be scattered" {
  set_time_limit(120s)
  var here = new_island()
  for _ in 0..100 {
    here.pollinate(0, 0)
    here.sleep()
    _ = here.harvest(0, [0, 0, 0])
  }

  tab = visit(here)
  expect tab.bounding_box(css(".tin")).height < 1000.0 and tab.count(css(".seeds .specimen")) < 60
  tab.scroll_by(css(".tin"), 0, 100_000)
  expect tab.is_visible("Sow No. 4")
  tab.click("Scatter 300 spare seeds")
  tab.click("Scatter")
  expect tab.texts(css(".seeds h2 small")) == ["0 seeds"]
}

test "scattering the spare seeds keeps those that the herbarium needs" {
  tab = visit(island_with_a_family())
  tab.click("Scatter 2 spare seeds")
  tab.click("Scatter")
  expect tab.texts(css(".seeds li small"))
    == ["No. 8 · Bred here", "No. 7 · Bred here", "No. 6 · Bred here"]
}

test "a yes scatters just the spare seeds that were asked about, and are still in the tin" {
  set_time_limit(120s)
  var here = new_island()
  for bed in 0..2 { here.pollinate(bed, bed) }
  (tab, other) = (visit(here), second_tab())
  click_each(tab, ["Sleep", "Harvest bed 1", "Close", "Scatter 3 spare seeds"])
  click_each(other, ["Sow No. 4", "Harvest bed 2"])
  tab.click("Scatter")
  expect tab.count(css("dialog")) == 0
  expect saved_in(tab).beds[3]?.id == 3 and saved_in(tab).tin == [6, 7, 8]
}

test "a yes to scattering one island's seeds doesn't scatter a gift on the next" {
  var here = new_island()
  here.pollinate(0, 0)
  here.sleep()
  _ = here.harvest(0, [0, 0, 0])
  (first, second) = (visit(here), second_tab())
  first.click("Scatter 3 spare seeds")
  leave_and_settle_again(second)
  open_code(second, flame)
  first.click("Scatter")
  expect first.texts(css(".seeds h2 small")) == ["1 seed"]
}
