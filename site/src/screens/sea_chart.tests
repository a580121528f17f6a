import test_tabs { BoundingBox, BrowserTab, css }
import ../rules/samples { island_with, new_island, parcel_of }
import ../visits { visit }

with test_tabs

test "a new island is alone on its chart" {
  tab = visit(new_island())
  tab.click("Chart")
  expect tab.texts(css(".landfall-mark text")) == ["Far Kettle Skerry"]
    and tab.count(css(".leg")) == 0
}

test "a parcel's route is drawn from island to island, and ends at home" {
  var here = new_island()
  _ = here.open(parcel_of(:seed, "55 33 00 00 00 00", [0, 29790]))
  tab = visit(here)
  tab.click("Chart")
  expect tab.texts(css(".landfall-mark text"))
    == ["Far Kettle Skerry", "Lucky Mermaid Folly", "Little Gannet Isle"]
  expect tab.texts(css(".sea-chart h2 small")) == ["2 other islands"]
  expect tab.count(css(".landfall-mark .color-lagoon")) == 2 and tab.count(css(".leg")) == 2

  // The first sender is put up and to the right of home, at the berth in the next row.
  expect tab.attribute(css(".landfall-mark", text: "Lucky Mermaid Folly"), "transform")
    == "translate(255 -105)"
  expect tab.count(css(".leg[d^='M255 -105'][d$=' 0 0']")) == 1
    and tab.count(css(".leg[d$=' 255 -105']")) == 1
}

const map = css(".zoomable-frame")

fn open_chart(here: Island, width: Int, height: Int) -> BrowserTab {
  tab = visit(here)
  tab.resize(width, height)
  tab.click("Chart")
  tab
}

fn middle_of(box: BoundingBox) -> (F64, F64) { (box.x + box.width / 2.0, box.y + box.height / 2.0) }

// Home is marked with a cross, whose middle is the island's.
fn expect_a_readable_chart(tab: BrowserTab, window_height: Int) {
  frame = tab.bounding_box(map)
  (home, middle) = (middle_of(tab.bounding_box(css(".home .cross"))), middle_of(frame))
  expect (home.0 - middle.0).hypot(home.1 - middle.1) < 2.0
  expect tab.bounding_box(css(".home text")).height >= 11.0
  expect frame.height >= F64(window_height) / 2.0
  expect not tab.overflows_horizontally(css("html"))
}

fn expect_to_zoom_out_to(tab: BrowserTab, islands: Int) {
  tab.press_in(map, "0")
  (frame, marks) = (tab.bounding_box(map), tab.bounding_boxes(css(".landfall-mark")))
  expect marks.size == islands
  for mark in marks {
    expect frame.x <= mark.x and mark.x + mark.width <= frame.x + frame.width
    expect frame.y <= mark.y and mark.y + mark.height <= frame.y + frame.height
  }
}

test "a chart of nineteen islands can be read, dragged and zoomed out, on a phone or a desk" {
  set_time_limit(120s)
  here = island_with([
    "SEKP-N8J7-223S-UZRA-7CT5-VPEP-ZHZU-FUF",
    "S9CD-H967-23YK-XV5E-FAP7-FQUZ-DW7M-RSU",
    "S3G9-3347-24YS-77PZ-BVTC-QJ8T-9MDZ-YSC",
  ])

  tab = open_chart(here, each(390, 1280), 800)
  expect tab.texts(css(".sea-chart h2 small")) == ["18 other islands"]
  expect_a_readable_chart(tab, 800)

  before = tab.bounding_box(css(".home .cross"))
  tab.point_at(map, 100.0, 100.0)
  tab.pointer_down()
  for step in 1..=4 { tab.point_at(map, 100.0 + 15.0 * F64(step), 100.0) }
  tab.pointer_up()
  dragged = tab.bounding_box(css(".home .cross"))
  expect dragged.x > before.x + 30.0
  tab.click("Sleep")
  expect tab.bounding_box(css(".home .cross")).x == dragged.x
  expect_to_zoom_out_to(tab, 19)
}

test "any chart opens on home with names that can be read, in any window" {
  set_time_limit(480s)
  var here = new_island()
  parcels = each(0, 1, 150)
  for n in 0..parcels {
    route: List<Int> = List.filled_by(5, stop => 3000 + n * 70 + stop)
    _ = here.open(parcel_of(:seed, "55 33 00 00 00 00", route))
  }

  tab = visit(here)
  for (width, height) in [(320, 568), (390, 800), (800, 390), (768, 1024), (1280, 800)] {
    tab.resize(width, height)
    tab.click("Chart")
    expect_a_readable_chart(tab, height)
    expect_to_zoom_out_to(tab, 1 + 5 * parcels)
    tab.click("Jetty")
  }
}
