// A trinket's story, as a card and as a path through the forest.
import test_tabs { css, wait }
import ../art/thread
import ../life/forest { Forest }
import ../life/grounds { spot_of }
import ../rules/trinkets { TrinketId, color_of }
import ./helpers/picture { color_in_window, draw, is_in_plain_sight, is_in_view, nearest_color }
import ./helpers/reading { has_card, layout_of, pins, shows_story, story_of, view_by_pins }
import ./helpers/tabs { open_forest, window }
import ./helpers/touches { in_window, touch }

// helpers/tabs.tests says why each test has a time limit.
with test_tabs

test "touching a trinket lists its owners, and strings beads along its path" {
  set_time_limit(5m)
  (tab, forest) = (open_forest(), Forest.settled())
  id = stolen_in_view(forest)
  touch(tab, forest.grounds.pieces[id].at)
  wait(3s)
  expect shows_story(tab, id, forest)
  expect pins(tab).all(pin => layout_of(tab, window).shows(pin))

  // The camera has moved to fit the path, so the pins say where its last stretch is in the window.
  stops = story_of(id, forest).stops()
  view = view_by_pins(tab, stops, window)
  (start, end) = (view.to_window(stops[stops.size - 2]), view.to_window(stops[stops.size - 1]))
  draw(tab)
  expect nearest_color(color_in_window(tab, end + view.scale * 0.1)) == color_of(id)
  beads =
    List.filled_by(20, k => color_in_window(tab, thread.along(start, end, 0.4 + F32(k) * 0.01)))
  expect beads.count(color => min(color.r, min(color.g, color.b)) > 135) >= 4

  tab.set_gpu_drawing(false)
  tab.press("escape")
  expect tab.count(css(".pins .numeral")) == 0 and not has_card(tab)
}

// A trinket whose last theft is all in view.
fn stolen_in_view(forest: Forest) -> TrinketId {
  for id, entry in forest.grounds.society.ledger.entries {
    deed = entry.history.last() else continue
    (piece, from) = (forest.grounds.pieces[id], spot_of(deed.occasion))
    is_beside_panels = in_window(piece.at).x > 370 and in_window(piece.at).y < 460
    if deed.is_theft()
        and entry.place is :court(_)
        and is_beside_panels
        and is_in_view(from)
        and is_in_plain_sight(forest, piece) {
      return id
    }
  }

  panic("nothing in view was stolen")
}
