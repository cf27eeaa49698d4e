// What the panels say, and where they and the pins are.
import shading { Vec2, vec2 }
import test_tabs { BoundingBox, BrowserTab, css }
import ../../life/forest { Forest }
import ../../life/story { Story }
import ../../page/area { Area }
import ../../page/camera { Camera }
import ../../rules/trinkets { TrinketId }
import ./layouts { Layout }

pub fn left_in_tin(tab: BrowserTab) -> Int {
  tab.texts(css(".stock"))[0].cut(' ').0.replace(",", "").to_int() else panic("no number")
}

pub fn is_pressed(tab: BrowserTab, label: Str) -> Bool {
  tab.attribute(label, "aria-pressed") == "true"
}

pub fn has_card(tab: BrowserTab) -> Bool { tab.count(css(".card-of")) > 0 }

pub fn card_title(tab: BrowserTab) -> Text { tab.texts(css(".card-of h2")).join(", ") }

pub fn is_gallery_open(tab: BrowserTab) -> Bool { tab.count(css("dialog")) > 0 }

// For a trinket that's at rest.
pub fn story_of(id: TrinketId, forest: Forest) -> Story {
  Story.of(id, forest.grounds.pieces[id].at, forest.grounds)
}

pub fn shows_story(tab: BrowserTab, id: TrinketId, forest: Forest) -> Bool {
  story = story_of(id, forest)
  tab.texts(css(".card-of hgroup > *")) == [story.title, story.whereabouts]
    and tab.texts(css(".chapters span")) == story.chapters.map(chapter => chapter.words)
    and not is_gallery_open(tab)
}

// ## Places in the window

pub fn areas_of(tab: BrowserTab, selector: Str) -> List<Area> {
  tab.bounding_boxes(css(selector)).map(box => {
    low = vec2(F32(box.x), F32(box.y))
    Area { low, high: low + vec2(F32(box.width), F32(box.height)) }
  })
}

pub fn middle_of(tab: BrowserTab, target: Str) -> Vec2 {
  box = tab.bounding_box(target)
  vec2(F32(box.x + box.width / 2.0), F32(box.y + box.height / 2.0))
}

pub fn layout_of(tab: BrowserTab, size: Vec2) -> Layout {
  Layout { window: size, panels: areas_of(tab, ".panel, .corner button") }
}

pub fn is_within(inner: BoundingBox, outer: BoundingBox) -> Bool {
  outer.x <= inner.x <= inner.x + inner.width <= outer.x + outer.width
    and outer.y <= inner.y <= inner.y + inner.height <= outer.y + outer.height
}

pub fn whole_window(size: Vec2) -> BoundingBox {
  BoundingBox { x: 0.0, y: 0.0, width: F64(size.x), height: F64(size.y) }
}

pub fn pins(tab: BrowserTab) -> List<Area> { areas_of(tab, ".pins .numeral") }

// The view that the page has come to, going by where it has put the pins of these stops. A pin's
// top is 32 pixels and 0.3 units above its stop.
pub fn view_by_pins(tab: BrowserTab, stops: [Vec2], size: Vec2) -> Camera {
  tops = pins(tab).map(pin => vec2((pin.low.x + pin.high.x) / 2, pin.low.y))
  expect tops.size == stops.size
  last = stops.size - 1
  scale = (tops[last] - tops[0]).length() / (stops[last] - stops[0]).length()
  foot = tops[last] + vec2(0, 32 + scale * 0.3)
  Camera { center: stops[last] - (foot - size / 2) / scale, scale, window: size }
}
