// What the page does when the browser takes its GPU away.
import test_tabs { css, wait }
import ./helpers/picture { draw, shows_bower }
import ./helpers/reading { left_in_tin }
import ./helpers/tabs { open_forest }

// helpers/tabs.tests says why each test has a time limit.
with test_tabs

test "the forest is drawn again after the GPU has been lost" {
  set_time_limit(5m)
  tab = open_forest()
  tab.lose_gpu(missing_for: 3s)
  wait(2500ms)
  expect tab.is_visible("This page needs a browser that has WebGPU.")
  wait(4s)
  draw(tab)
  expect tab.count(css("[role=alert]", showing: "WebGPU")) == 0
  expect shows_bower(tab)
}

test "the forest is still there if the GPU came and went while the tab was hidden" {
  set_time_limit(5m)
  tab = open_forest()
  tab.hide()
  tab.lose_gpu(missing_for: 1s)
  wait(10s)
  tab.show()
  draw(tab)
  expect shows_bower(tab)
}

// The tab is hidden for some of the seconds after each loss. The page has a GPU again by the third.
test "the same forest is drawn after any losses of the GPU, whichever frames the page has missed" {
  set_time_limit(5m)
  tab = open_forest()
  tab.click("Sweep up blue")
  wait(200ms)
  tab.click("Pause")
  wait(200ms)
  stock = left_in_tin(tab)
  for (hidden_from, hidden_until) in [(0, 1), (1, 2), (1, 4), (0, 4)] {
    for second in 0..4 {
      if second == hidden_from { tab.hide() }
      if second == 0 { tab.lose_gpu(missing_for: 1s) }
      wait(1s)
      if second + 1 == hidden_until { tab.show() }
    }

    draw(tab)
    expect shows_bower(tab) and left_in_tin(tab) == stock
    tab.set_gpu_drawing(false)
  }
}
