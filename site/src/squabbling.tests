// The trophy on the page.
import test_tabs { css, wait }
import ./life/forest { Forest }
import ./life/story { Story }
import ./life/trophy { Trophy }
import ./looking { left_in_tin, open_forest, open_on_phone }

with test_tabs

fn first_trophy(forest: Forest) -> Trophy { forest.grounds.trophy else panic("there's no trophy") }

test "on a phone, a touch or the keys alone open the trophy's story, and nothing is scattered" {
  set_time_limit(32m)
  (tab, forest) = (open_on_phone(), Forest.settled())
  (id, stock) = (first_trophy(forest).trinket, left_in_tin(tab))
  if each(true, false) {
    tab.tap("Find the trophy")
  } else {
    for _ in 0..6 { tab.press("tab") }
    expect tab.is_focused("Find the trophy")
    tab.press("enter")
  }

  wait(1s)
  story = Story.of(id, forest.grounds.pieces[id].at, forest.grounds)
  expect tab.texts(css(".card-of hgroup > *")) == [story.title, story.whereabouts]
  expect tab.texts(css(".chapters span")) == story.chapters.map(chapter => chapter.words)
  expect tab.texts(css(".fame")) == ["The trophy: Bram Thicket's centerpiece on Day 1."]
  expect tab.is_focused(css(".card-of"))
  expect left_in_tin(tab) == stock and tab.attribute("Pause", "aria-pressed") == "true"
}

test "as the day ends, the old trophy's story loses its fame, and the panel finds the new one" {
  set_time_limit(32m)
  tab = open_forest()
  tab.click("Find the trophy")
  tab.click("Hurry")
  wait(24s)
  expect tab.has_text(css(".fashion h2"), "Day 2") and tab.count(css(".fame")) == 1
  wait(2s)
  tab.click("Pause")
  expect tab.has_text(css(".fashion h2"), "Day 3") and tab.count(css(".fame")) == 0

  tab.click("Find the trophy")
  wait(200ms)
  winner = tab.texts(css(".winner .name"))[0]
  expect tab.texts(css(".fame")) == ["The trophy: {winner}'s centerpiece on Day 2."]
}
