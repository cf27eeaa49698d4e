// The panels and their buttons, in windows of every size.
import test_tabs { BrowserTab, css, wait }
import ./looking { open_in }
import ./rules/trinkets { Color }

with test_tabs

// This fails if something else lies over the button's middle.
fn press(tab: BrowserTab, label: Str, by_touch: Bool) {
  if not by_touch { return tab.click(label) }
  box = tab.bounding_box(label)
  tab.finger_down(label, box.width / 2.0, box.height / 2.0)
  tab.finger_up()
}

test "in a small window, each color can be chosen and each button pressed, with a story or without" {
  set_time_limit(32m)
  (by_touch, has_story) = (each(true, false), each(false, true))
  tab = open_in(900, 600, has_touch_screen: by_touch)
  if has_story { tab.click("Find the trophy") }
  for (width, height) in [(320, 380), (320, 454), (360, 380), (375, 450), (568, 320)] {
    tab.resize(width, height)
    wait(100ms)
    for color in Color.all {
      press(tab, color.label, by_touch)
      expect tab.attribute(color.label, "aria-pressed") == "true"
    }

    for label in ["Flood with white", "Sweep up white"] { press(tab, label, by_touch) }
    for label in ["Hurry", "Play", "Pause"] {
      press(tab, label, by_touch)
      expect tab.attribute(label, "aria-pressed") == "true"
    }

    for label in ["Zoom in", "Zoom out", "Show all", "Zoom in"] { press(tab, label, by_touch) }
    expect tab.count(css(".chapters")) == if has_story { 1 } else { 0 }
  }
}
