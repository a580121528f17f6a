import test_tabs { css }
import ../rules/samples { new_island, parcel_of }
import ../visits { save_text_in, second_tab, visit }

with test_tabs

// Old Tobiah calls first, with these seeds:
//   Veined Coral Lance     11 22 22 25 22 22
//   Dipped Saffron Lance   11 11 11 11 01 33
//   Dipped Shell Lance     14 00 11 11 00 22

// Nos. 4 to 6 are Coral, and Nos. 7 to 9 are Orchid.
fn island_with_seeds() -> Island {
  var here = new_island()
  here.pollinate(0, 0)
  here.pollinate(1, 1)
  here.sleep()
  _ = here.harvest(1, [0, 0, 0])
  _ = here.harvest(0, [0, 0, 0])
  here
}

test "a sailor names the genes that the island lacks, and says how to pay" {
  tab = visit(new_island())
  tab.click("Hail Old Tobiah")
  expect tab.texts(css(".postcard h3")) == ["Dipped Saffron Lance"]
  expect tab.texts(css(".offer .pitch strong"))
    == ["Lance petal, Saffron color, Dipped marking, Compass crown, Starfish eye and Holly leaf"]
  expect tab.texts(css(".hold li")) == ["Veined Coral Lance", "Dipped Shell Lance"]
  expect tab.has_text(css(".price"), "You have no such seed in your tin.")
}

test "a single hidden gene is enough to decide the offer" {
  var here = new_island()
  _ = here.open(parcel_of(:pollen, "14 01 11 11 12 33", [0]))
  tab = visit(here)
  tab.click("Jetty")
  expect tab.texts(css(".postcard h3")) == ["Veined Coral Lance"]
  expect tab.texts(css(".offer .pitch strong")) == ["Pompon crown"]
}

test "after one trade the sailor takes only seeds that show a wished-for color" {
  tab = visit(island_with_seeds())
  tab.click("Jetty")
  expect tab.count(css(".price li")) == 6
  tab.click("Trade No. 4")
  expect tab.is_visible("The Dipped Saffron Lance seed is in your tin.")
  expect tab.texts(css(".price .pitch strong")) == ["Coral color"]
  expect tab.texts(css(".price li small")) == ["No. 5 · Bred here", "No. 6 · Bred here"]
  tab.click("Garden")
  expect tab.texts(css(".seeds li strong"))[0] == "Dipped Saffron Lance"
    and not tab.is_visible("Sow No. 4")
}

test "neither a gift nor a seed that only hides the wish is listed as a payment" {
  // Nos. 4 to 6 are Orchid, Nos. 7 to 9 are Coral and hide Orchid, and No. 10 is an Orchid gift.
  var here = new_island()
  here.pollinate(0, 0)
  here.pollinate(1, 0)
  here.sleep()
  for bed in 0..2 { _ = here.harvest(bed, [0, 0, 0]) }
  _ = here.open(parcel_of(:seed, "00 44 22 22 00 22", [0]))
  for _ in 0..2 { here.sleep() }
  tab = visit(here)
  tab.click("Jetty")
  expect tab.count(css(".price li")) == 6
  tab.click("Trade No. 7")
  expect tab.texts(css(".price .pitch strong")) == ["Orchid color"]
  expect tab.texts(css(".price li small")) == [4, 5, 6].map(n => "No. {n} · Bred here")
}

test "a trade isn't made if another tab changes the offer while the player is being asked" {
  // No. 5 is the only source of the Flame petal, and Nos. 8 to 10 have nothing new.
  var here = new_island()
  jar = here.open(parcel_of(:pollen, "55 44 22 22 00 22", [0])) else panic("it's new")
  for bed in 0..3 { here.pollinate(bed, jar) }
  for bed in 1..3 { here.dig_up(bed, bed) }
  here.sleep()
  _ = here.harvest(0, [0, 0, 0])
  here.scatter([5, 6])
  here.pollinate(0, 0)
  here.sleep()
  _ = here.harvest(0, [0, 0, 0])
  (first, second) = (visit(here), second_tab())
  for tab in [first, second] { tab.click("Jetty") }
  first.click("Trade No. 5")
  second.click(each("Trade No. 8", "Sleep"))
  saved = save_text_in(second)
  first.click("Trade it anyway")
  expect first.is_visible("Things have changed, so that trade wasn’t made.")
  expect save_text_in(first) == saved
}

test "a sailor leaves on the night that they said" {
  tab = visit(island_with_seeds())
  tab.click("Jetty")
  expect tab.has_text(css(".hail"), "Sails after 2 more nights")
  tab.click("Sleep")
  expect tab.has_text(css(".hail"), "Old Tobiah") and tab.has_text(css(".hail"), "Sails tonight")
  tab.click("Sleep")
  expect tab.texts(css(".hail h2")) == ["Captain Nkechi, of the Fair Exchange"]
}

test "on a sailor's last day, nobody is told to start a pod for them" {
  var here = new_island()
  here.dig_up(2, 2)
  for _ in 0..2 { here.sleep() }
  tab = visit(here)
  expect tab.texts(css(".hint"))
    == ["The next sailor will trade for any seed that you breed. Cross two flowers to get some."]
  tab.click("Jetty")
  expect tab.texts(css(".price .aside")) == [
    "You have no such seed in your tin, and this ship will sail before a new pod could ripen. The next sailor will take any seed that you breed.",
  ]
}
