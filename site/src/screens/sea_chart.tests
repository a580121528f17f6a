import test_tabs { css }
import ../rules/samples { parcel_of }
import ../visits { new_island, visit }

with test_tabs

test "a new island is alone on its chart" {
  tab = visit(new_island())
  tab.click("Chart")
  expect tab.texts(css(".landfall-mark text")) == ["Far Kettle Skerry"]
    and tab.count(css(".leg")) == 0
}

test "a parcel's route is drawn from island to island, and ends at home" {
  var here = new_island()
  _ = here.open(parcel_of(:seed, "55 33 00 00 00 00", [0, 29790]))
  tab = visit(here)
  tab.click("Chart")
  expect tab.texts(css(".landfall-mark text"))
    == ["Far Kettle Skerry", "Lucky Mermaid Folly", "Little Gannet Isle"]
  expect tab.texts(css(".sea-chart h2 small")) == ["2 other islands"]
  expect tab.count(css(".landfall-mark .color-lagoon")) == 2 and tab.count(css(".leg")) == 2

  // The first sender is put up and to the right of home, at the berth in the next row.
  expect tab.attribute(css(".landfall-mark", text: "Lucky Mermaid Folly"), "transform")
    == "translate(255 -105)"
  expect tab.count(css(".leg[d^='M255 -105'][d$=' 0 0']")) == 1
    and tab.count(css(".leg[d$=' 255 -105']")) == 1
}
