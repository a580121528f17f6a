import test_tabs { css, open_tab }
import ../rules/samples { new_island }
import ../visits { click_each, saved_in, second_tab, visit }

with test_tabs

test "a yes scatters just the spare seeds that were asked about, and are still in the tin" {
  set_time_limit(120s)
  var here = new_island()
  for bed in 0..2 { here.pollinate(bed, bed) }
  (tab, other) = (visit(here), second_tab())
  click_each(tab, ["Sleep", "Harvest bed 1", "Close", "Scatter 3 spare seeds"])
  click_each(other, ["Sow No. 4", "Harvest bed 2"])
  tab.click("Scatter")
  expect tab.count(css("dialog")) == 0
  expect saved_in(tab).beds[3]?.id == 3 and saved_in(tab).tin == [6, 7, 8]
}
