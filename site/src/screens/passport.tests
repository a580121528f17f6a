import test_tabs { BrowserTab, css, role }
import ../rules/samples { island_with_a_family, new_island, parcel_of }
import ../visits { click_each, open_code, visit }

with test_tabs

fn stamps(tab: BrowserTab) -> List<Text> { tab.texts(css("dialog .stamp .middle")) }

test "a passport has a plant's genes, its islands and two generations of ancestors" {
  tab = visit(island_with_a_family())
  tab.click("Passport No. 8")
  expect tab.texts(css("dialog h2")) == ["Veined Coral Lance"]
  expect tab.texts(css(".genes dd"))
    == ["Lance hides Heart", "Coral hides Lagoon", "Veined", "Wheel", "Button", "Fern"]
  expect tab.texts(css(".genes mark")) == ["Lance"]
  expect tab.texts(css(".provenance")) == ["Bred here · Generation 4"]
  expect stamps(tab) == ["Gannet", "Mermaid", "Kettle"]
  expect tab.texts(css(".ancestor")) == ["No. 2", "No. 5", "No. 1", "No. 4"]
  expect ["coral", "lagoon", "orchid"].map(color => tab.count(css(".ancestor .color-{color}")))
    == [1, 2, 1]
}

test "a family can be followed back to the pollen that came over the sea" {
  tab = visit(island_with_a_family())
  tab.click("Passport No. 8")
  tab.click("Pollen parent: Veined Lagoon Round, No. 5")
  expect tab.texts(css(".ancestor")) == ["No. 1", "No. 4"]
    and not tab.is_visible(role(:button, "Scatter"))
  tab.click("Pollen parent: Veined Lagoon Lance, No. 4")
  expect tab.texts(css(".provenance")) == ["From Lucky Mermaid Folly · Generation 2"]
  tab.click("Back")
  tab.click("Back")
  tab.click("Scatter")
  expect tab.count(css("dialog")) == 0 and not tab.is_visible("Sow No. 8")
}

test "an ancestor's page has its own genes and islands, and not its descendant's" {
  tab = visit(island_with_a_family())
  tab.click("Passport No. 8")
  tab.click("Seed parent: Veined Coral Heart, No. 2")
  expect tab.texts(css(".genes dd")) == ["Heart", "Coral", "Veined", "Wheel", "Button", "Fern"]
  expect stamps(tab) == ["Kettle"] and tab.texts(css(".provenance")) == ["Wild · Wild stock"]
  tab.click("Back")
  tab.click("Pollen parent: Veined Lagoon Lance, No. 4")
  expect tab.texts(css(".genes dt")) == ["Petal", "Color", "Marking", "Crown", "Eye", "Leaf"]
  expect tab.texts(css(".genes dd"))
    == ["Lance", "Lagoon hides Midnight", "Veined", "Wheel", "Button", "Fern"]
  expect tab.is_visible(
    "It came over the sea as pollen. The record of its parents is kept on Lucky Mermaid Folly."
  )
}

test "a passport has a whole stamp for each island, even if there are more than a code can hold" {
  var here = new_island()
  _ = here.open(parcel_of(:seed, "00 00 00 00 00 00", [0, 1, 31, 961, 993, 29790]))
  tab = visit(here)
  tab.click("Passport No. 4")
  expect tab.texts(css("dialog .stamp text")).chunks(3).map(words => words.join(" ")) == [
    "Little Gannet Isle", "Little Gannet Skerry", "Little Puffin Isle", "Great Gannet Isle",
    "Great Puffin Skerry", "Lucky Mermaid Folly", "Far Kettle Skerry",
  ]
}

test "generations stop at 30, for a gift and for its seeds, which wait for an empty bed" {
  set_time_limit(120s)
  tab = visit(new_island())
  open_code(tab, "SPEM-392Z-594J-3J9Z")
  click_each(tab, ["To the garden", "Passport No. 4"])
  expect tab.texts(css(".provenance")) == ["From Far Kettle Skerry · Generation 30 or later"]
  click_each(tab, ["Close", "Sow No. 4", "Sleep", "Water bed 4", "Sleep"])
  for _ in 0..4 { tab.click("Sow No. 1") }
  click_each(tab, ["Cross bed 1", "Use pollen from No. 4", "Sleep", "Harvest bed 1"])

  expect tab.texts(css(".packet button")) == ["No empty bed"; 3]
  click_each(tab, ["Close", "Passport No. 5"])
  expect tab.texts(css(".provenance")) == ["Bred here · Generation 30 or later"]
}
