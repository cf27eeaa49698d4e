// A male's card.
import shading { vec2 }
import test_tabs { css, wait }
import ../life/forest { Forest }
import ../life/land
import ../life/male_profile { MaleProfile }
import ../life/names { name_of_male }
import ../page/camera { opening_court }
import ./helpers/picture { color_at, draw }
import ./helpers/reading { card_title }
import ./helpers/tabs { open_forest }
import ./helpers/touches { go_and_touch, touch }
import ./opening

// helpers/tabs.tests says why each test has a time limit.
with test_tabs

test "touching a bower introduces its owner, and rings his court" {
  set_time_limit(5m)
  (tab, forest) = (open_forest(), Forest.settled())
  profile = MaleProfile.of(forest.males[opening_court], forest.grounds, forest.courtship)
  touch(tab, land.bower(opening_court) - vec2(1, 1))
  wait(200ms)
  expect tab.texts(css(".card-of hgroup > *")) == [profile.name, opening.hosts_errand]
  expect tab.texts(css(".pursuits dd")) == profile.time_shares.map(share => "{share}%")
  expect tab.has_text(css(".summary"), "He prizes {profile.favorite.name}")
  expect tab.has_text(css(".summary"), "His court is guarded.")

  draw(tab)
  ring = color_at(tab, land.courts[opening_court] + vec2(0, 4))
  expect ring.r > 220 and ring.g > 190 and ring.b < 170
}

test "a spy's card leads to the neighbor that he's spying on" {
  set_time_limit(5m)
  (tab, forest) = (open_forest(), Forest.settled())
  spy = forest.males[opening_court..].first_where(male => male.errand is :spy(_, _))
    else panic("nobody is spying")

  :spy(neighbor, _) = spy.errand else panic("he has stopped")
  go_and_touch(tab, spy.body.middle())
  wait(200ms)
  expect tab.texts(css("hgroup > *"))
    == [name_of_male(spy.id), "Spying on {name_of_male(neighbor)}"]
  tab.click(css("hgroup .name"))
  wait(200ms)
  expect card_title(tab) == name_of_male(neighbor) and tab.is_focused(css(".card-of"))
}
