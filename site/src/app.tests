import test_tabs { css, open_tab }

test "a flower is drawn from the parts that its genes call for" with test_tabs {
  tab = open_tab("/")
  expect tab.count(css(".portrait")) == 48
  expect tab.count(css(".portrait:nth-child(2) use[href='#petal-lance-plain']")) == 5
  expect tab.count(css(".portrait:nth-child(2) .color-saffron use[href='#eye-starfish']")) == 1
}
