import test_tabs { BrowserTab, css }
import ../rules/samples { new_island, parcel_of }
import ../visits { visit }

with test_tabs

fn hint(tab: BrowserTab) -> Text { tab.texts(css(".hint"))[0] }

test "the hints lead a new player through a cross to a trade" {
  tab = visit(new_island())
  expect hint(tab)
    == "Veined Orchid Heart (No. 3) hides the Tendril leaf. Cross it with its own pollen to bring that out."
  tab.click("Bed 3: Veined Orchid Heart")
  tab.click("Dig up")
  expect hint(tab).starts_with("Old Tobiah will trade for any seed that you breed.")
  tab.click("Cross bed 1")
  tab.click("Use pollen from No. 2")
  expect hint(tab).starts_with("Things are growing.")
  tab.click("Sleep")
  expect hint(tab).starts_with("A pod is ripe.")
  tab.click("Harvest bed 1")
  tab.click("Close")
  expect hint(tab).starts_with("Old Tobiah is at the jetty")
  tab.click("Jetty")
  tab.click("Trade No. 4")
  tab.click("Garden")
  expect hint(tab).starts_with("Dipped Saffron Lance (No. 7) has something")
  tab.click("Sow No. 7")
  tab.click("Sleep")
  expect hint(tab).starts_with("A bud is drooping.")
}

test "there's a hint for bare beds, for a friend's pollen, and for full beds" {
  var here = new_island()
  for bed in 0..3 { here.dig_up(bed, bed) }
  expect hint(visit(here, browser: "bare")) == "The beds are bare. Sow some wild seed."

  here = new_island()
  here.dig_up(2, 2)
  _ = here.open(parcel_of(:pollen, "55 44 22 22 00 22", [0]))
  expect hint(visit(here, browser: "jar")).starts_with("The pollen of Veined Orchid Flame (No. 4)")

  for bed in 2..8 { here.sow(bed, 0) }
  _ = here.open(parcel_of(:seed, "55 44 22 22 00 22", [0]))
  expect hint(visit(here, browser: "full")).starts_with("Veined Orchid Flame (No. 5) needs a bed.")
}

test "the hint points to the wild seed, once that's all that has a form which is needed" {
  // The gift has all that Old Tobiah could offer, but not the Tendril leaf that No. 3 hides.
  var here = new_island()
  here.dig_up(2, 2)
  for i, ranks in ["11 11 11 55 11 33", "44 00 11 11 22 22"] {
    here.sow(3 + i, here.open(parcel_of(:seed, ranks, [0])) else panic("it's new"))
  }

  here.sleep()
  for bed in 3..5 { here.water(bed) }
  here.sleep()
  expect hint(visit(here))
    == "Veined Orchid Heart (No. 3) has something that your herbarium needs. Sow it."
}
