// The gallery on the page.
import shading { vec2 }
import test_tabs { BoundingBox, BrowserTab, TestColor, css, wait }
import ./life/designs { slot_position }
import ./life/forest { Forest }
import ./life/land
import ./life/names { name_of_female, name_of_male }
import ./life/score { Placed }
import ./life/story { Story }
import ./looking { draw, is_within, left_in_tin, nearest_color, open_forest, open_on_phone }
import ./page_tests/helpers/layouts { window_sizes }
import ./rules/trinkets { color_of, kind_of }

with test_tabs

const picture = css("figure:last-child canvas")

// The first day's trinkets, from the place of honor outward.
fn first_layout(forest: Forest) -> List<Placed> {
  forest.courtship.gallery[0].best.layout.sorted_by(placed => placed.slot)
}

// The color that's under each button of the oldest picture, a little off its middle.
fn colors_under_buttons(tab: BrowserTab) -> List<TestColor> {
  frame = tab.bounding_box(picture)
  tab.bounding_boxes(css("figure:last-child .picture button")).map(box => {
    tab.color_at(picture, box.x - frame.x + box.width * 0.66, box.y - frame.y + box.height * 0.66)
  })
}

fn shows_story(tab: BrowserTab, placed: Placed, forest: Forest) -> Bool {
  story = Story.of(placed.trinket, vec2(0, 0), forest.grounds)
  tab.texts(css(".card-of hgroup > *")) == [story.title, story.whereabouts]
    and tab.texts(css(".chapters span")) == story.chapters.map(chapter => chapter.words)
    and tab.count(css("dialog")) == 0
}

test "the gallery opens with the first day's still life, with each trinket in its color and place" {
  set_time_limit(32m)
  (tab, forest) = (open_forest(), Forest.settled())
  draw(tab)
  tab.click("Gallery")
  wait(200ms)
  expect tab.texts(css("figcaption > *")) == [
    "Day 1: Amos Mossbank",
    "Chosen by 2 females. Xena Fernside scored this court 6,200. He now owns 29 of its 31 trinkets.",
  ]

  (best, layout) = (forest.courtship.gallery[0].best, first_layout(forest))
  expect (name_of_male(best.male), name_of_female(best.female))
    == ("Amos Mossbank", "Xena Fernside")
  expect colors_under_buttons(tab).map(nearest_color) == layout.map(one => color_of(one.trinket))

  // The picture is eight units wide, and its court is 6.2 units from its top.
  (frame, buttons) = (tab.bounding_box(picture), tab.bounding_boxes(css(".picture button")))
  for k, box in buttons {
    at = vec2(F32(box.x + box.width / 2.0 - frame.x), F32(box.y + box.height / 2.0 - frame.y))
    from_middle = slot_position(best.male, layout[k].slot) - land.courts[best.male]
    expect (at * 8 / F32(frame.width) - vec2(4, 6.2) - from_middle).length() < 0.03
  }
}

test "by keys alone, the gallery opens, and a trinket in it is reached and tells its story" {
  set_time_limit(32m)
  (tab, forest) = (open_forest(), Forest.settled())
  (stock, layout) = (left_in_tin(tab), first_layout(forest))
  for _ in 0..3 { tab.press("tab") }
  expect tab.is_focused("Gallery")
  tab.press("enter")
  tab.press("tab")
  honored = layout[0].trinket
  expect tab.is_focused("{color_of(honored).label} {kind_of(honored).noun}, in the place of honor")

  for key in ["left", "right", "right", "down", "down", "up"] { tab.press(key) }
  tab.press("enter")
  wait(200ms)
  expect shows_story(tab, layout[2], forest) and tab.is_focused(css(".card-of"))
  tab.press("enter")
  wait(200ms)
  expect left_in_tin(tab) == stock and tab.attribute("Pause", "aria-pressed") == "true"
}

test "on a phone, a touch on a trinket that he has lost opens its story, and nothing is scattered" {
  set_time_limit(32m)
  (tab, forest) = (open_on_phone(), Forest.settled())
  (stock, layout) = (left_in_tin(tab), first_layout(forest))
  lost = layout.filter(placed => {
    forest.grounds.society.ledger.owner_of(placed.trinket)
      != :male(forest.courtship.gallery[0].best.male)
  })

  expect lost.size == 2
  for placed in lost {
    tab.tap("Gallery")
    tab.tap(css(".picture button:nth-of-type({placed.slot + 1})"))
    wait(200ms)
    expect shows_story(tab, placed, forest)
    tab.tap("Close")
  }

  // A touch beside the gallery only closes it.
  tab.tap("Gallery")
  tab.finger_down(css("dialog"), 100.0, -20.0)
  tab.finger_up()
  wait(1s)
  expect tab.count(css("dialog")) == 0 and tab.count(css(".card-of")) == 0
  expect left_in_tin(tab) == stock and tab.attribute("Pause", "aria-pressed") == "true"
}

test "each name in a caption leads to that bird" {
  set_time_limit(32m)
  tab = open_forest()
  for name in ["Amos Mossbank", "Xena Fernside"] {
    tab.click("Gallery")
    tab.click(css("figcaption .name", text: name))
    wait(200ms)
    expect tab.texts(css(".card-of h2")) == [name] and tab.count(css("dialog")) == 0
    expect tab.is_focused(css(".card-of"))
  }
}

test "a still life is painted the same again, after a day of thefts and the loss of the GPU" {
  set_time_limit(32m)
  tab = open_forest()
  tab.resize(760, 600)
  draw(tab)
  tab.click("Gallery")
  wait(200ms)
  (colors, caption) = (colors_under_buttons(tab), tab.texts(css("figcaption p"))[0])

  tab.set_gpu_drawing(false)
  tab.press("escape")
  tab.click("Hurry")
  wait(30s)
  tab.click("Pause")
  tab.click("Gallery")
  wait(200ms)
  tab.lose_gpu(missing_for: 1s)
  wait(1500ms)
  tab.set_gpu_drawing(true)
  wait(1s)
  expect tab.count(css("figure")) == 2 and tab.texts(css("figcaption p"))[1] != caption
  expect colors_under_buttons(tab) == colors
}

test "the days go by while the gallery is open, and it keeps twelve, which fit any window" {
  set_time_limit(32m)
  tab = open_forest()
  tab.click("Hurry")
  tab.click("Gallery")
  wait(358s)
  days = tab.texts(css("figcaption h3")).map(heading => Text(heading.cut(':').0))
  expect days == List.filled_by(12, k => "Day {13 - k}")

  for size in window_sizes {
    (width, height) = (size.x.to_int_clamped(), size.y.to_int_clamped())
    tab.resize(width, height)
    (gallery, close) = (tab.bounding_box(css("dialog")), tab.bounding_box("Close the gallery"))
    expect is_within(gallery, BoundingBox {
      x: 0.0,
      y: 0.0,
      width: F64(width),
      height: F64(height),
    })

    expect is_within(close, gallery) and not tab.overflows_horizontally(css(".wall"))
    expect tab.bounding_box(picture).width > 240.0
  }
}
