// The panel that names the prize color and yesterday's winner.
import test_tabs { css, wait }
import ../life/forest { Forest }
import ./helpers/reading { card_title }
import ./helpers/tabs { open_forest }
import ./opening

// helpers/tabs.tests says why each test has a time limit.
with test_tabs

test "the panel names the prize color, and a flood of yesterday's ends its reign" {
  set_time_limit(5m)
  (tab, forest) = (open_forest(), Forest.settled())
  votes = forest.fashion.polls.last()?.votes else panic("there's no poll")
  expect tab.texts(css(".fashion h2")) == ["Day 2: blue is prized"]
  expect tab.texts(css(".fashion .hint")) == ["{votes[0]} of 240 males like it best."]

  tab.click("Find the most stolen thing")
  wait(200ms)
  thefts =
    forest.grounds.society.ledger.entries.map(entry => entry.history.count(deed => deed.is_theft()))
  expect tab.count(css(".chapters .theft")) == thefts.max()

  tab.click("Flood with yesterday's blue")
  wait(200ms)
  tab.click("Hurry")
  wait(8s)
  heading = tab.texts(css(".fashion h2"))[0]
  expect heading.starts_with("Day 2: ") and not heading.contains("blue")
}

test "the panel names yesterday's winner, and leads to his card, which has his honors" {
  set_time_limit(5m)
  tab = open_forest()
  expect tab.texts(css(".winner p")) == ["Yesterday's winner: {opening.winner}"]
  tab.click(opening.winner)
  wait(200ms)
  expect card_title(tab) == opening.winner
  honors = "He has been chosen {opening.winners_votes} times, and has won 1 day."
  expect tab.has_text(css(".summary"), honors)
}
