// The males and the trophy. With `go_on` a male doesn't glance about, so a test knows each sight.
import ../rules/places { male_count }
import ../rules/trinkets { Color, TrinketId, color_of }
import ./courtship { Courtship }
import ./errands { Errand, raid }
import ./grounds { Grounds, counted_by, furnish, give, lose, show }
import ./land
import ./male { Male, act, begin }
import ./male_profile { MaleProfile }
import ./names { name_of_male }
import ./score { layout_of }
import ./sowing
import ./story { Story }
import ./trophy { Trophy }

// The rival's court is next to the winner's, and the outsider's is next only to the rival's.
const winner = 50
const rival = 51
const outsider = 52

expect land.neighbors[winner].has(rival) and land.neighbors[rival].has(outsider)
expect not land.neighbors[winner].has(outsider)

test "the rivals are the winner and his neighbors, and he's a neighbor of each" {
  for champion in 0..male_count {
    trophy = Trophy { trinket: 0, winner: champion, day: 1 }
    for male in 0..male_count {
      expect is_rival(male, trophy) == ((land.courts[male] - land.courts[champion]).length() < 19)
      expect is_rival(male, trophy) == (male == champion or land.neighbors[male].has(champion))
    }
  }
}

fn crown(edit grounds: Grounds, trinket: TrinketId) {
  grounds.set_trophy(Trophy { trinket, winner, day: 1 })
}

// Lets him finish the errand in hand, and returns the next.
fn go_on(edit male: Male, edit grounds: Grounds) -> Errand {
  act(edit male, edit grounds, 30, has_audience: false)
  male.errand
}

// Has him fetch a new trinket of this color and set it down, and returns what he does next.
fn bring_home(edit male: Male, color: Color, edit grounds: Grounds) -> Errand {
  found = lose(edit grounds, color, land.courts[male.id], kind: :petal)
  begin(edit male, :fetch(found), edit grounds)
  expect go_on(edit male, edit grounds) is :set_down(_, _)
  go_on(edit male, edit grounds)
}

// A male has 30 reds and a white button, which is worth far less to him than anything else.
fn with_button(id: MaleId) -> (Grounds, Male, TrinketId) {
  var grounds = Grounds.new(1)
  furnish(edit grounds, id, List.filled(30, Color.red))
  button = give(edit grounds, id, :white, 30, kind: :button)
  show(edit grounds, id, [(:blue, 2), (:red, 6), (:green, 9), (:white, 53)])
  male = Male.new(id, edit grounds)
  (grounds, male, button)
}

fn farthest_red(grounds: Grounds, male: MaleId) -> TrinketId? {
  grounds.in_court(male).filter(id => color_of(id) == :red).max_by(id => grounds.pieces[id].slot)
}

test "a rival parts with the least loved of the rest, where any other male throws the trophy out" {
  id = each(winner, rival, outsider)
  var (grounds, male, button) = with_button(id)
  crown(edit grounds, button)
  :weed(unloved) = bring_home(edit male, :blue, edit grounds) else panic("he has room")
  expect unloved == if id == outsider { button } else { farthest_red(grounds, id) }
}

test "he finishes throwing out something that becomes the trophy as he does" {
  var (grounds, male, button) = with_button(rival)
  expect bring_home(edit male, :blue, edit grounds) == :weed(button)
  crown(edit grounds, button)
  expect go_on(edit male, edit grounds) is :throw_out(_)
  _ = go_on(edit male, edit grounds)
  expect grounds.place_of(button) is :ground(_)
}

test "a worthless trophy doesn't set a rival fetching a thing that he'd throw straight out again" {
  var (grounds, male, button) = with_button(rival)
  crown(edit grounds, button)
  green = lose(edit grounds, :green, land.courts[rival], kind: :petal)
  for _ in 0..600 { male.step(edit grounds, 0.25, has_audience: false) }
  expect grounds.society.ledger.entries[green].history.size == 1
}

// The winner is out, and his centerpiece is a white button, beside a piece of blue glass. Each of
// the other two males has 31 reds. After a look at those two trinkets, his bars are blue 75, red 50
// and white 10.
data Scene { grounds: Grounds, courtship: Courtship, button: TrinketId, glass: TrinketId }

fn Scene.new(greens: Int = 0) -> Scene {
  var grounds = Grounds.new(1), courtship = Courtship.new(1)
  button = give(edit grounds, winner, :white, 0, kind: :button)
  glass = give(edit grounds, winner, :blue, 1, kind: :glass)
  for slot in 2..2 + greens { give(edit grounds, winner, :green, slot, kind: :petal) }
  for male in [rival, outsider] {
    furnish(edit grounds, male, List.filled(31, Color.red))
    show(edit grounds, male, [(:blue, 1), (:red, 6), (:white, 52)])
  }

  courtship.record(0, winner, 900, layout_of(winner, grounds))
  courtship.turn_to(2)
  grounds.set_trophy(Trophy.of(courtship))
  grounds.set_guarded(winner, false)
  Scene { grounds, courtship, button, glass }
}

// He goes and looks into a court, and will try no other.
fn Scene.spy(edit self, id: MaleId, court: MaleId) -> Male {
  var male = Male.new(id, edit @grounds)
  begin(edit male, :spy(court, 0), edit @grounds)
  _ = go_on(edit male, edit @grounds)
  male
}

// He takes the button from a court whose owner is out, and sets it down at home.
fn Scene.steal_button(edit self, id: MaleId, court: MaleId) -> Male {
  @grounds.set_guarded(court, false)
  var male = @spy(id, court)
  expect male.errand == :snatch(@button, court)
  for _ in 0..2 { _ = go_on(edit male, edit @grounds) }
  expect @grounds.place_of(@button) == :court(id)
  male
}

fn Scene.bars(self, male: MaleId) -> List<Int> {
  Color.all.map(color => @grounds.society.minds[male].taste.bar(color))
}

// The errands that he'd begin 40 raids with.
fn Scene.raids(take self, male: MaleId) -> List<Errand> {
  List.filled_by(40, _ => raid(male, 2, edit @grounds))
}

fn Scene.without_trophy(take self) -> Scene {
  @grounds.set_trophy(none)
  self
}

test "a rival takes the trophy, though it's worth least to him, and any other male takes the best" {
  var scene = Scene.new(), plain = Scene.new().without_trophy()
  expect scene.spy(rival, winner).errand == :snatch(scene.button, winner)
  expect scene.spy(outsider, winner).errand == :snatch(scene.glass, winner)
  expect plain.spy(rival, winner).errand == :snatch(scene.glass, winner)

  expect scene.bars(rival) == [75, 100, 100, 50, 100, 100, 100, 10]
  expect scene.bars(rival) == plain.bars(rival) and scene.bars(rival) == scene.bars(outsider)
}

test "he throws out his farthest red for the button, and the button once it's no longer the trophy" {
  var scene = Scene.new()
  var male = scene.steal_button(rival, winner)
  red = farthest_red(scene.grounds, rival) else panic("he has no red")
  expect male.errand == :weed(red)
  for _ in 0..2 { _ = go_on(edit male, edit scene.grounds) }
  expect scene.grounds.place_of(red) is :ground(_)

  crown(edit scene.grounds, scene.glass)
  expect bring_home(edit male, :blue, edit scene.grounds) == :weed(scene.button)
}

test "the winner takes the trophy back, and only its story and the still life's caption change" {
  var scene = Scene.new(greens: 29)
  still = copy scene.courtship.gallery[0]
  expect still.still_owned(scene.grounds.society.ledger) == 31
  _ = scene.steal_button(rival, winner)
  expect still.still_owned(scene.grounds.society.ledger) == 30
  _ = scene.steal_button(winner, rival)
  expect still.still_owned(scene.grounds.society.ledger) == 31

  thefts = Story.of(scene.button, land.courts[winner], scene.grounds).chapters[2..]
  expect scene.courtship.gallery == [still]
    and thefts.map(chapter => chapter.words) == [
      "Stolen by {name_of_male(rival)} from {name_of_male(winner)}",
      "Stolen by {name_of_male(winner)} from {name_of_male(rival)}",
    ]
}

test "he takes nothing while the trophy is guarded, and each of his raids goes back to it" {
  var scene = Scene.new()
  scene.grounds.set_guarded(winner, true)
  expect scene.spy(rival, winner).errand is not :snatch(_, _)
  expect scene.raids(rival).all(errand => errand == :spy(winner, 2))
}

// This is a neighbor of both the winner and the rival.
const third = 70

test "he goes to where he last saw the trophy, however often it has moved" {
  var scene = Scene.new()
  _ = scene.spy(rival, winner)
  for (thief, victim) in [(third, winner), (winner, third), (third, winner)] {
    _ = scene.steal_button(thief, victim)
    expect scene.raids(rival).all(errand => errand == :spy(victim, 2))
    _ = scene.spy(rival, thief)
    expect scene.raids(rival).all(errand => errand == :spy(thief, 2))
  }
}

test "nothing else tempts him while he remembers the trophy in another court" {
  var scene = Scene.new()
  blue = give(edit scene.grounds, third, :blue, 0, kind: :glass)
  scene.grounds.set_guarded(third, false)
  expect scene.spy(rival, third).errand == :snatch(blue, third)
  _ = scene.spy(rival, winner)
  expect scene.spy(rival, third).errand is not :snatch(_, _)
}

type Reason = never_saw_it | found_it_gone | has_it | is_no_rival

// Returns a male who has this reason not to go for the trophy, and the court that it's in or was
// in.
fn Scene.without_quarry(edit self, reason: Reason) -> (MaleId, MaleId) {
  match reason {
    :never_saw_it => {}
    :found_it_gone => {
      _ = @spy(rival, winner)
      _ = @steal_button(third, winner)
      @grounds.set_guarded(winner, false)
      expect @spy(rival, winner).errand == :snatch(@glass, winner)
    }
    :has_it => _ = @steal_button(rival, winner)
    :is_no_rival => {
      _ = @steal_button(rival, winner)
      _ = @spy(outsider, rival)
      return (outsider, rival)
    }
  }

  (rival, winner)
}

test "with no trophy to go for, he raids just as he would if there were none" {
  var scene = Scene.new()
  (male, _) = scene.without_quarry(each(Reason.all))
  raids = scene.raids(male)
  expect raids == scene.without_trophy().raids(male) and raids.any(errand => errand != raids[0])
}

test "he finishes making for the trophy, though the day ends as he does" {
  var scene = Scene.new()
  var male = scene.spy(rival, winner)
  scene.grounds.set_trophy(none)
  _ = go_on(edit male, edit scene.grounds)
  expect scene.grounds.in_beak(rival) == scene.button
}

test "a rival fetches a loose trophy only if he'd fetch any other of its color" {
  var scene = Scene.new()
  color = each(Color.white, Color.blue)
  loose = lose(edit scene.grounds, color, land.courts[rival], kind: :button)
  crown(edit scene.grounds, loose)
  var male = Male.new(rival, edit scene.grounds)
  begin(edit male, :scout(scene.grounds.pieces[loose].at, 0), edit scene.grounds)
  expect (go_on(edit male, edit scene.grounds) == :fetch(loose)) == (color == :blue)
}

fn Scene.worth(self, male: MaleId, color: Color) -> Int {
  @grounds.society.minds[male].taste.worth(color)
}

// He sets off to spy, and glances at a loose blue button that's worth four of his reds to him.
fn Scene.tempt(edit self, id: MaleId, court: MaleId) -> (Male, TrinketId) {
  while @worth(id, :blue) < @worth(id, :red) * 4 { show(edit @grounds, id, [(:red, 1)]) }
  var male = Male.new(id, edit @grounds)
  begin(edit male, :spy(court, 0), edit @grounds)
  (litter, before) = (lose(edit @grounds, :blue, land.courts[id], kind: :button), @worth(id, :blue))
  male.step(edit @grounds, 0.1, has_audience: false)
  expect @worth(id, :blue) < before
  (male, litter)
}

test "a rival who's after the trophy sees a loose prize, flies on, and takes the trophy" {
  var scene = Scene.new()
  _ = scene.spy(rival, winner)
  var (male, _) = scene.tempt(rival, winner)
  expect male.errand == :spy(winner, 0)
  for _ in 0..50 {
    if scene.grounds.in_beak(rival) is none {
      male.step(edit scene.grounds, 0.1, has_audience: false)
    }
  }

  expect scene.grounds.in_beak(rival) == scene.button
}

test "any other male who's on his way to spy turns aside for it" {
  var scene = Scene.new()
  (id, court) = scene.without_quarry(each(Reason.all))
  (male, litter) = scene.tempt(id, court)
  expect male.errand == :fetch(litter)
}

test "a visitor or the patter of a handful still calls a rival off" {
  var scene = Scene.new()
  _ = scene.spy(rival, winner)
  var male = Male.new(rival, edit scene.grounds)
  begin(edit male, raid(rival, 0, edit scene.grounds), edit scene.grounds)
  if each(true, false) {
    male.dance(edit scene.grounds)
    expect male.errand == :dance
  } else {
    male.hear_patter(land.courts[rival] + 5, edit scene.grounds)
    expect male.errand is :scout(_, _)
  }
}

fn Scene.card_of(self, male: Male) -> Text { MaleProfile.of(male, @grounds, @courtship).doing }

test "a rival's card says when he's after the trophy, and no other male's does" {
  var scene = Scene.new()
  var male = Male.new(rival, edit scene.grounds)
  begin(edit male, :spy(winner, 0), edit scene.grounds)
  expect scene.card_of(male) == "Spying on"
  _ = go_on(edit male, edit scene.grounds)
  expect scene.card_of(male) == "Going after the trophy"

  begin(edit male, raid(rival, 0, edit scene.grounds), edit scene.grounds)
  expect scene.card_of(male) == "After the trophy, spying on"
  for _ in 0..2 { _ = go_on(edit male, edit scene.grounds) }
  expect scene.card_of(male) == "Finding a place for the trophy"

  var other = Male.new(outsider, edit scene.grounds)
  begin(edit other, :snatch(scene.button, rival), edit scene.grounds)
  expect scene.card_of(other) == "Making for a white button that isn't his"
}

// The rival has 31 reds and remembers 60. He saw a blue button in the winner's court, which has
// since been thrown out, and lies halfway between their courts.
fn Scene.with_button_thrown_out() -> Scene {
  var grounds = Grounds.new(1)
  button = give(edit grounds, winner, :blue, 0, kind: :button)
  glass = give(edit grounds, winner, :red, 1, kind: :glass)
  furnish(edit grounds, rival, List.filled(31, Color.red))
  show(edit grounds, rival, [(:red, 59)])
  expect grounds.look_into(rival, land.courts[winner], winner)

  halfway = land.courts[winner].mix(land.courts[rival], 0.5)
  expect grounds.make_in_place(button, :lift(winner)) and grounds.drop(winner, halfway, halfway)
  crown(edit grounds, button)
  Scene { grounds, courtship: Courtship.new(2), button, glass }
}

test "he flies past a trophy that has been thrown out, and then remembers it in no court" {
  var scene = Scene.with_button_thrown_out()
  var male = Male.new(rival, edit scene.grounds)
  begin(edit male, raid(rival, 0, edit scene.grounds), edit scene.grounds)
  while scene.grounds.society.last_seen_in(rival, scene.button) is not none {
    expect male.errand == :spy(winner, 0) and scene.card_of(male) == "After the trophy, spying on"
    male.step(edit scene.grounds, 0.1, has_audience: false)
  }

  expect counted_by(scene.grounds, rival) == [scene.button]
  expect scene.grounds.place_of(scene.button) is :ground(_)
  expect not scene.card_of(male).contains("After the trophy")
}

test "on a day with no trophy, he turns aside for that same button before he gets there" {
  var scene = Scene.with_button_thrown_out().without_trophy()
  var male = Male.new(rival, edit scene.grounds)
  begin(edit male, :spy(winner, 0), edit scene.grounds)
  while male.errand == :spy(winner, 0) { male.step(edit scene.grounds, 0.1, has_audience: false) }
  expect male.errand == :fetch(scene.button)
  expect scene.grounds.society.last_seen_in(rival, scene.button) == winner
}

test "a trophy that was thrown out and is swept up is still the trophy, and its story says whose" {
  var scene = Scene.new()
  at = land.courts[winner]
  expect scene.grounds.make_in_place(scene.button, :lift(winner))
  expect scene.grounds.drop(winner, at, at)
  sowing.sweep(edit scene.grounds, :white)

  story = Story.of(scene.button, at, scene.grounds)
  expect story.fame == "The trophy: Percy Ironbark's centerpiece on Day 1."
  expect name_of_male(winner) == "Percy Ironbark" and story.whereabouts == "Back in your tin"
  expect story.chapters.last()?.words == "Swept up by you"
  expect Story.of(scene.glass, at, scene.grounds).fame is none
  expect Story.of(scene.button, at, scene.without_trophy().grounds).fame is none
}
