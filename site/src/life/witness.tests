// A naturalist, who watches the forest and keeps his own record of it. He goes by the birds' bodies
// and by where things lie, and then holds what the program says against his notes.
import random
import shading { Vec2, vec2 }
import ../rules/places { MaleId }
import ../rules/taste { Taste, memory_of }
import ../rules/trinkets { Color, TrinketId, color_of }
import ./diary { Diary }
import ./female { Female, taste_of }
import ./forest { Forest, blue, prizing }
import ./grounds { Grounds, counted_by }
import ./land
import ./sowing { Choice }
import ./watching { Outset, Part, Watched, Whim, step_lengths }

// What he thinks that a bird remembers, and what each color was last worth to it.
data Memory { colors: List<Color>, worths: List<Int> }

fn Memory.of(taste: Taste) -> Memory {
  Memory { colors: memory_of(taste), worths: Color.all.map(color => taste.worth(color)) }
}

// This is README.md's rule, one trinket at a time. `taste` is the bird's own, after the sight.
fn Memory.check_sight(edit self, sight: [TrinketId], taste: Taste) {
  seen = sight.map(color_of)
  for color in seen {
    if @colors.size == 240 {
      oldest = @colors.find_where(other => not seen.has(other)) else break
      _ = @colors.remove(oldest)
    }

    @colors.push(color)
  }

  expect memory_of(taste) == @colors
  expect seen.all(color => taste.worth(color) <= @worths[Int(color)])
  @worths = Color.all.map(color => taste.worth(color))
}

// `sights` counts those that had anything in them.
type Witness {
  males: List<Memory>,
  females: List<Memory>,
  diary: Diary,
  sights: Int = 0,
  looks_with_a_glance: Int = 0,
}

fn Witness.of(forest: Forest) -> Witness {
  Witness {
    males: forest.grounds.society.minds.map(mind => Memory.of(mind.taste)),
    females: forest.females.map(female => Memory.of(taste_of(female))),
    diary: Diary.of(forest.grounds),
  }
}

fn Witness.see(edit self, part: Part, forest: Forest) {
  match part {
    :clock(seconds) => @diary.pass_time(seconds)
    :passers_by => @diary.watch_people(forest.grounds, by_viewer: false)
    :floods => @diary.watch_people(forest.grounds, by_viewer: true)
    :act(outset) => @check_act(outset, forest)
    :glance(male, knew) =>
      @check_loose_sight(male, forest.males[male].body.at, knew, 5, forest.grounds)
    :turn(_) => {}
    :females(before, _) => @check_females(before, forest)
  }
}

fn Witness.check_act(edit self, outset: Outset, forest: Forest) {
  (male, at) = (outset.male.id, outset.body.at)
  expect forest.males[male].body.at == at
  expect forest.grounds.society.is_guarded[male] == ((at - land.courts[male]).length() <= 4)
  @diary.watch_male(outset, forest)
  if not outset.body.is_done() { return }
  match outset.male.errand {
    :spy(court, _) => {
      expect (at - land.courts[court]).length() < 4.2
      @check_sight(male, forest.grounds.in_court(court), forest.grounds)
    }
    :fetch(id) if forest.grounds.in_beak(male) == id => return
    :scout(_, _) | :fetch(_) => @check_loose_sight(male, at, outset.knew, 20, forest.grounds)
    else => return
  }

  if outset.will_glance { @looks_with_a_glance += 1 }
}

// `most` of the loose trinkets around him catch his eye, and he sees those that he hadn't counted.
fn Witness.check_loose_sight(
  edit self,
  male: MaleId,
  at: Vec2,
  knew: [TrinketId],
  most: Int,
  grounds: Grounds,
) {
  around = grounds.loose_near(at, 7)
  sight = counted_by(grounds, male).filter(id => not knew.has(id))
  expect sight.all(id => around.has(id)) and Set.of(sight).size == sight.size
  expect sight.size <= min(around.size, most) <= sight.size + around.count(id => knew.has(id))
  @check_sight(male, sight, grounds)
}

fn Witness.check_sight(edit self, male: MaleId, sight: [TrinketId], grounds: Grounds) {
  @males[male].check_sight(sight, grounds.society.minds[male].taste)
  if not sight.is_empty() { @sights += 1 }
}

fn Witness.check_females(edit self, before: [Female], forest: Forest) {
  for k, was in before {
    if was.mood != :watching or forest.females[k].mood == :watching { continue }
    expect (was.body.at - land.courts[was.court]).length() < 4
    @females[k].check_sight(forest.grounds.in_court(was.court), taste_of(forest.females[k]))
    @sights += 1
  }
}

// No taste has changed, and no trinket has changed hands, except as he saw.
fn Witness.check_notes(self, forest: Forest) {
  @diary.check_stories(forest.grounds)
  expect @males == forest.grounds.society.minds.map(mind => Memory.of(mind.taste))
  expect @females == forest.females.map(female => Memory.of(taste_of(female)))
}

// Passes time as `skip` does, and checks the birds' sights. Returns how many had anything in them.
fn watch_sights(edit watched: Watched, seconds: Int) -> Int {
  var witness = Witness.of(watched.forest)
  for _ in 0..seconds * 4 {
    watched.step(0.25, (part, forest) => witness.see(part, forest))
  }

  witness.check_notes(watched.forest)
  expect witness.looks_with_a_glance > seconds * 2
  expect watched.matches_its_twin()
  witness.sights
}

test "through a flood of the opening forest, fashion moves and no sight makes its colors dearer" {
  set_time_limit(2m)
  var watched = Watched.of(Forest.settled())
  expect watch_sights(edit watched, 60) > 3000
  watched.indulge(:flood(blue))
  expect watch_sights(edit watched, 60) > 3000
  expect prizing(watched.forest, :blue) < 10
  expect watch_sights(edit watched, 300) > 15_000
  expect prizing(watched.forest, :blue) > 50
}

test "whatever the viewer does, and however long a step is, a witness sees every rule kept" {
  set_time_limit(2m)
  seed = each(1..4)
  var watched = Watched.of(Forest.new(seed)), rng = random.new(seed)
  var witness = Witness.of(watched.forest)
  for _ in 0..60 {
    choice = Choice { color: Color.all[rng.below(3)], kind: none }
    at = vec2(F32(rng.between(-20, 260)), F32(rng.between(-20, 140)))
    watched.indulge(match rng.below(12) {
      0 => Whim.flood(choice)
      1 | 2 => Whim.sweep(choice.color)
      else => Whim.scatter(choice, at)
    })

    witness.diary.watch_people(watched.forest.grounds, by_viewer: true)
    for _ in 0..10 {
      seconds = step_lengths[rng.below(step_lengths.size)]
      watched.step(seconds, (part, forest) => witness.see(part, forest))
    }
  }

  witness.check_notes(watched.forest)
  expect watched.matches_its_twin()
  expect witness.diary.thefts > 200 and witness.sights > 10_000
}
