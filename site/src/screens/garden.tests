import test_tabs { css }
import ../rules/samples { new_island, parcel_of }
import ../visits { visit }

with test_tabs

test "a wild seed is sown, waits for water, and blooms" {
  tab = visit(new_island())
  tab.click("Sow No. 2")
  expect tab.texts(css("#bed-4")) == ["Sprouting"]
  tab.click("Sleep")
  tab.click("Sleep")
  expect tab.count(css("#bed-4 .bud.thirsty")) == 1 and tab.texts(css(".day")) == ["Day 3"]
  tab.click("Water bed 4")
  expect tab.texts(css("#bed-4")) == ["Watered"] and tab.count(css("#bed-4 .head")) == 0
  tab.click("Sleep")
  expect tab.count(css("#bed-4 .head")) == 1
}

test "nothing can be sown once the beds are full" {
  tab = visit(new_island())
  for _ in 0..5 { tab.click("Sow No. 1") }
  expect tab.is_disabled("Sow No. 1") and tab.has_text(css(".tin"), "Every bed is full.")
}

test "a plant is drawn with the form of each gene that it shows" {
  var here = new_island()
  _ = here.open(parcel_of(:seed, "45 35 45 35 25 15", [0]))
  here.sow(3, 3)
  here.sleep()
  here.water(3)
  here.sleep()
  tab = visit(here)
  expect tab.count(css("#bed-4 .head.color-lagoon use[href='#petal-fringe-banded']")) == 12
  expect tab.count(css("#bed-4 use[href='#eye-pearls']")) == 1
  expect tab.count(css("#bed-4 use[href='#leaf-paddle']")) == 2
  expect [1, 2, 3, 4].map(bed => tab.count(css("#bed-{bed} .promise"))) == [0, 0, 1, 1]
}
