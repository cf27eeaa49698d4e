// The viewer's tin, and the buttons that flood the forest from it or sweep it up.
import test_tabs { wait }
import ./helpers/reading { is_pressed, left_in_tin }
import ./helpers/tabs { laptop, open_forest, open_in, window }
import ./helpers/touches { mouse_down }
import ./opening

// helpers/tabs.tests says why each test has a time limit.
with test_tabs

test "holding pours, a flood takes most of the tin, and sweeping brings it back" {
  set_time_limit(5m)
  tab = open_forest()
  full = left_in_tin(tab)
  mouse_down(tab, window / 2)
  wait(1500ms)
  tab.pointer_up()
  wait(200ms)
  expect 30 < full - left_in_tin(tab) < 50

  tab.click("Flood with blue")
  wait(4500ms)
  expect 1620 < full - left_in_tin(tab) < 1660
  tab.click("Sweep up blue")
  wait(200ms)
  expect full - left_in_tin(tab) < 300
}

test "a flood can empty the tin of one kind, and yesterday's flood resets the tray's choice" {
  set_time_limit(5m)
  tab = open_in(laptop)
  tab.click("Glass")
  wait(100ms)
  expect left_in_tin(tab) == opening.blue_glass_in_tin
  tab.click("Flood with blue")
  wait(5s)
  expect left_in_tin(tab) == 0
  expect tab.is_disabled("Flood with blue") and tab.is_enabled("Sweep up blue")

  tab.click("Pink")
  wait(100ms)
  expect tab.is_enabled("Flood with pink")
  tab.click("Flood with yesterday's blue")
  expect is_pressed(tab, "Blue") and is_pressed(tab, "Mixed")
}
