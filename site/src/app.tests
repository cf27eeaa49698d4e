import test_tabs { BrowserTab, TestColor, css, open_blank_tab, wait }

with test_tabs

fn open_forest() -> BrowserTab {
  tab = open_blank_tab()
  tab.add_gpu()
  tab.resize(480, 300)
  tab.set_frame_rate(10)
  tab.visit("/")
  wait(200ms)
  tab
}

test "a court is dark earth, with a pale bower behind it" {
  tab = open_forest()
  court = tab.color_at(css("canvas"), 240.0, 150.0)
  expect 70 > court.r > court.g > court.b > 10
  expect tab.color_at(css("canvas"), 254.0, 100.0).r > 100
}
