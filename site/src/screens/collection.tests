import test_tabs { css }
import ../rules/forms { look_of }
import ../rules/samples { genome, island_with, new_island, parcel_of }
import ../visits { visit }

with test_tabs

test "the herbarium tells what's pressed, what's hiding here, and who carries the rest" {
  tab = visit(new_island())
  tab.click("Herbarium")
  expect tab.texts(css(".herbarium h2")) == ["8 of 36 forms pressed"]
    and tab.texts(css(".tally")) == ["8 of 36 forms"]
  expect tab.texts(css(".pressed strong"))
    == ["Round", "Heart", "Coral", "Orchid", "Veined", "Wheel", "Button", "Fern"]
  expect tab.texts(css(".held strong")) == ["Tendril"]
  expect tab.texts(css("#shelf-crown small"))[5] == "Old Tobiah carries it"
  expect tab.count(css(".triumph")) == 0
  expect tab.count(css("#shelf-color li:nth-child(3) .head.color-coral")) == 1
  expect tab.count(css("#shelf-petal li:nth-child(3) use[href='#petal-heart-veined']")) == 1
  tab.click("Coral color, pressed on day 1")
  expect tab.texts(css("dialog h2")) == ["Veined Coral Heart"]
}

test "seeds with all 36 genes press nothing, and leave the sailor nothing new to offer" {
  tab = visit(island_with(["S333-3334-2922-29EY", "SAAA-AAA4-2922-2MHC", "SNNN-NNN4-2922-2R4P"]))
  tab.click("Herbarium")
  expect tab.texts(css(".herbarium h2")) == ["8 of 36 forms pressed"]
  expect tab.texts(css(".missing small")) == ["You have the gene"; 28]
  tab.click("Jetty")
  expect tab.texts(css(".postcard h3")) == ["Veined Coral Lance"]
  expect tab.texts(css(".offer .pitch"))
    == ["“You have every gene in my hold already, but this one’s a beauty.”"]
}

test "the page has a drawing for every petal, marking, eye and leaf" {
  tab = visit(new_island())
  for rank in 0..6 {
    look = look_of(genome("{rank}{rank} ".repeat(6)))
    for part in [
      "petal-{look.petal.name}-plain",
      "petal-round-{look.marking.name}",
      "eye-{look.eye.name}",
      "leaf-{look.leaf.name}",
    ] {
      expect tab.count(css("defs #{part}")) == 1
    }
  }
}

test "the morning that the last form blooms, the herbarium is declared complete" {
  var here = new_island()
  for rank in 0..6 {
    seed = here.open(parcel_of(:seed, "{rank}{rank} ".repeat(6), [0])) else panic("it's new")
    here.dig_up(rank, rank)
    here.sow(rank, seed)
  }

  here.sleep()
  for bed in 0..5 { here.water(bed) }
  tab = visit(here)
  tab.click("Sleep")
  expect tab.texts(css(".tally")) == ["30 of 36 forms"]
  tab.click("Water bed 6")
  tab.click("Sleep")
  expect tab.is_visible("The herbarium of Far Kettle Skerry is complete")
  tab.click("Sleep")
  expect tab.has_text(css(".triumph"), "It took 4 days.") and tab.count(css(".pressed")) == 36
}
