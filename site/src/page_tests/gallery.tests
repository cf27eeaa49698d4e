// The gallery of still lifes.
import shading { vec2 }
import test_tabs { BrowserTab, TestColor, css, wait }
import ../life/designs { slot_position }
import ../life/forest { Forest }
import ../life/land
import ../life/score { Placed }
import ../rules/trinkets { color_of, kind_of }
import ./helpers/layouts { window_sizes }
import ./helpers/picture { draw, nearest_color }
import ./helpers/reading {
  card_title, has_card, is_gallery_open, is_pressed, is_within, left_in_tin, pins, shows_story,
  whole_window,
}
import ./helpers/tabs { laptop, open_forest, open_in, open_on_phone, resize }
import ./opening

// helpers/tabs.tests says why each test has a time limit.
with test_tabs

const oldest_picture = css("figure:last-child canvas")

// The first day's trinkets, from the place of honor outward.
fn first_layout(forest: Forest) -> List<Placed> {
  forest.courtship.gallery[0].best.layout.sorted_by(placed => placed.slot)
}

// The color that's under each button of the oldest picture, a little off its middle.
fn colors_under_buttons(tab: BrowserTab) -> List<TestColor> {
  frame = tab.bounding_box(oldest_picture)
  tab.bounding_boxes(css("figure:last-child .picture button")).map(box => {
    tab.color_at(
      oldest_picture,
      box.x - frame.x + box.width * 0.66,
      box.y - frame.y + box.height * 0.66,
    )
  })
}

test "the gallery opens with the first day's still life, with each trinket in its color and place" {
  set_time_limit(5m)
  (tab, forest) = (open_forest(), Forest.settled())
  draw(tab)
  tab.click("Gallery")
  wait(200ms)
  (shown, kept) = (opening.trinkets_shown, opening.trinkets_shown - opening.trinkets_lost)
  sentences: List<Text> = [
    "Chosen by {opening.winners_votes} females.",
    "{opening.admirer} scored this court {opening.winning_score.with_commas()}.",
    "He now owns {kept} of its {shown} trinkets.",
  ]

  expect tab.texts(css("figcaption > *")) == ["Day 1: {opening.winner}", sentences.join(" ")]

  (best, layout) = (forest.courtship.gallery[0].best, first_layout(forest))
  expect colors_under_buttons(tab).map(nearest_color) == layout.map(one => color_of(one.trinket))

  // The picture is eight units wide, and its court is 6.2 units from its top.
  (frame, buttons) = (tab.bounding_box(oldest_picture), tab.bounding_boxes(css(".picture button")))
  for k, box in buttons {
    at = vec2(F32(box.x + box.width / 2.0 - frame.x), F32(box.y + box.height / 2.0 - frame.y))
    from_middle = slot_position(best.male, layout[k].slot) - land.courts[best.male]
    expect (at * 8 / F32(frame.width) - vec2(4, 6.2) - from_middle).length() < 0.03
  }
}

test "by keys alone, the gallery opens, and a trinket in it is reached and tells its story" {
  set_time_limit(5m)
  (tab, forest) = (open_forest(), Forest.settled())
  (stock, layout) = (left_in_tin(tab), first_layout(forest))
  for _ in 0..3 { tab.press("tab") }
  expect tab.is_focused("Gallery")
  tab.press("enter")
  tab.press("tab")
  honored = layout[0].trinket
  expect tab.is_focused("{color_of(honored).label} {kind_of(honored).noun}, in the place of honor")

  for key in ["left", "right", "right", "down", "down", "up"] { tab.press(key) }
  tab.press("enter")
  wait(200ms)
  expect shows_story(tab, layout[2].trinket, forest) and tab.is_focused(css(".card-of"))
  tab.press("enter")
  wait(200ms)
  expect left_in_tin(tab) == stock and is_pressed(tab, "Pause")
}

test "on a phone, a touch on a trinket that he has lost opens its story, and nothing is scattered" {
  set_time_limit(5m)
  (tab, forest) = (open_on_phone(), Forest.settled())
  (stock, layout) = (left_in_tin(tab), first_layout(forest))
  lost = layout.filter(placed => {
    forest.grounds.society.ledger.owner_of(placed.trinket)
      != :male(forest.courtship.gallery[0].best.male)
  })

  expect lost.size == opening.trinkets_lost
  for placed in lost {
    tab.tap("Gallery")
    tab.tap(css(".picture button:nth-of-type({placed.slot + 1})"))
    wait(200ms)
    expect shows_story(tab, placed.trinket, forest)
    tab.tap("Close")
  }

  // A touch beside the gallery only closes it.
  tab.tap("Gallery")
  tab.finger_down(css("dialog"), 100.0, -20.0)
  tab.finger_up()
  wait(1s)
  expect not is_gallery_open(tab) and not has_card(tab)
  expect left_in_tin(tab) == stock and is_pressed(tab, "Pause")
}

test "each name in a caption leads to that bird" {
  set_time_limit(5m)
  tab = open_forest()
  for name in [opening.winner, opening.admirer] {
    tab.click("Gallery")
    tab.click(css("figcaption .name", text: name))
    wait(200ms)
    expect card_title(tab) == name and not is_gallery_open(tab)
    expect tab.is_focused(css(".card-of"))
  }
}

test "Escape closes the gallery first, and then the story beneath it" {
  set_time_limit(5m)
  (tab, forest) = (open_in(laptop), Forest.settled())
  tab.click("Find the trophy")
  wait(200ms)
  tab.click("Gallery")
  expect is_gallery_open(tab)
  tab.press("escape")
  wait(200ms)
  expect shows_story(tab, opening.trophy(forest), forest) and pins(tab).size == opening.trophys_pins

  tab.press("escape")
  expect not has_card(tab) and tab.count(css(".pins .numeral")) == 0
}

test "a still life is painted the same again, after a day of thefts and the loss of the GPU" {
  // It waits out a day, and paints the gallery twice.
  set_time_limit(15m)
  tab = open_forest()
  tab.resize(760, 600)
  draw(tab)
  tab.click("Gallery")
  wait(200ms)
  (colors, caption) = (colors_under_buttons(tab), tab.texts(css("figcaption p"))[0])

  tab.set_gpu_drawing(false)
  tab.press("escape")
  tab.click("Hurry")
  wait(30s)
  tab.click("Pause")
  tab.click("Gallery")
  wait(200ms)
  tab.lose_gpu(missing_for: 1s)
  wait(1500ms)
  tab.set_gpu_drawing(true)
  wait(1s)
  expect tab.count(css("figure")) == 2 and tab.texts(css("figcaption p"))[1] != caption
  expect colors_under_buttons(tab) == colors
}

test "the days go by while the gallery is open, and it keeps twelve, which fit any window" {
  // Twelve days are 3,600 frames, which can take ten minutes on a busy machine.
  set_time_limit(30m)
  tab = open_forest()
  tab.click("Hurry")
  tab.click("Gallery")
  wait(358s)
  days = tab.texts(css("figcaption h3")).map(heading => Text(heading.cut(':').0))
  expect days == List.filled_by(12, k => "Day {13 - k}")

  for size in window_sizes {
    resize(tab, size)
    (gallery, close) = (tab.bounding_box(css("dialog")), tab.bounding_box("Close the gallery"))
    expect is_within(gallery, whole_window(size))
    expect is_within(close, gallery) and not tab.overflows_horizontally(css(".wall"))
    expect tab.bounding_box(oldest_picture).width > 240.0
  }
}
