// Opens the page in a test's tab. It opens paused, so a test can build the same forest for itself,
// and know where everything ought to be.
//
// Each test that does so sets a time limit, since a run gets only 30 seconds otherwise. Chromium
// has to make every frame without a real GPU, and other tests share its cores, so one that takes
// ten seconds alone can take a minute. Five minutes leaves room for a slower machine too. A test
// that asks for more says why.
import shading { Vec2, vec2 }
import test_tabs { BrowserTab, css, open_blank_tab, wait }

pub const canvas = css("main > canvas")

// Most tests use a small window, which is quicker to draw.
pub const window = vec2(900, 600)
pub const laptop = vec2(1280, 800)
pub const phone = vec2(390, 760)

pub fn open_forest() -> BrowserTab { open_in(window) }

pub fn open_on_phone() -> BrowserTab { open_in(phone, has_touch_screen: true) }

pub fn open_in(size: Vec2, has_touch_screen: Bool = false) -> BrowserTab {
  tab = open_blank_tab()
  if has_touch_screen { tab.add_touch_screen() }
  tab.add_gpu()
  tab.set_gpu_drawing(false)
  resize(tab, size)
  tab.set_reduced_motion(true)
  tab.set_frame_rate(10)
  tab.visit("/")
  wait(500ms)
  tab
}

pub fn resize(tab: BrowserTab, size: Vec2) {
  tab.resize(size.x.to_int_clamped(), size.y.to_int_clamped())
}
