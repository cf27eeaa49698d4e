// A naturalist, who watches the forest and keeps his own record of it. He goes by the birds' bodies
// and by where things lie, and then holds what the program says against his notes.
import shading { Vec2 }
import ../rules/places { MaleId, male_count }
import ../rules/taste { Taste, memory_of }
import ../rules/trinkets { Color, TrinketId, color_of }
import ./body { Body }
import ./diary { Diary }
import ./female { Female, taste_of }
import ./forest { Forest }
import ./grounds { Grounds, counted_by }
import ./land
import ./male { Male, is_glance_due }

// What he thinks that a bird remembers, and what each color was last worth to it.
data Memory { colors: List<Color>, worths: List<Int> }

fn Memory.of(taste: Taste) -> Memory {
  Memory { colors: memory_of(taste), worths: Color.all.map(color => taste.worth(color)) }
}

// This is README.md's rule, one trinket at a time. `taste` is the bird's own, after the sight.
fn Memory.check_sight(edit self, sight: [TrinketId], taste: Taste) {
  seen = sight.map(color_of)
  for color in seen {
    if @colors.size == 240 {
      oldest = @colors.find_where(other => not seen.has(other)) else break
      _ = @colors.remove(oldest)
    }

    @colors.push(color)
  }

  expect memory_of(taste) == @colors
  expect seen.all(color => taste.worth(color) <= @worths[Int(color)])
  @worths = Color.all.map(color => taste.worth(color))
}

// `sights` counts those that had anything in them.
pub type Witness {
  males: List<Memory>,
  females: List<Memory>,
  pub diary: Diary,
  pub readonly sights: Int = 0,
  pub readonly looks_with_a_glance: Int = 0,
}

pub fn Witness.of(forest: Forest) -> Witness {
  Witness {
    males: forest.grounds.society.minds.map(mind => Memory.of(mind.taste)),
    females: forest.females.map(female => Memory.of(taste_of(female))),
    diary: Diary.of(forest.grounds),
  }
}

// What he notes just before a male acts. `body` is where the male's is about to be.
pub data Outset { male: Male, body: Body, held: TrinketId?, knew: List<TrinketId> }

pub fn Outset.of(male: Male, grounds: Grounds, seconds: F32) -> Outset {
  var body = male.body
  body.step(seconds)
  Outset { male, body, held: grounds.in_beak(male.id), knew: counted_by(grounds, male.id) }
}

pub fn Witness.check_act(edit self, outset: Outset, forest: Forest, seconds: F32) {
  (male, at) = (outset.male.id, outset.body.at)
  expect forest.males[male].body.at == at
  expect forest.grounds.society.is_guarded[male] == ((at - land.courts[male]).length() <= 4)
  @diary.watch_male(outset, forest)
  if not outset.body.is_done() { return }
  match outset.male.errand {
    :spy(court, _) => {
      expect (at - land.courts[court]).length() < 4.2
      @check_sight(male, forest.grounds.in_court(court), forest.grounds)
    }
    :fetch(id) if forest.grounds.in_beak(male) == id => return
    :scout(_, _) | :fetch(_) => @check_loose_sight(male, at, outset.knew, 20, forest.grounds)
    else => return
  }

  if is_glance_due(outset.male, seconds) { @looks_with_a_glance += 1 }
}

// `most` of the loose trinkets around him catch his eye, and he sees those that he hadn't counted.
pub fn Witness.check_loose_sight(
  edit self,
  male: MaleId,
  at: Vec2,
  knew: [TrinketId],
  most: Int,
  grounds: Grounds,
) {
  around = grounds.loose_near(at, 7)
  sight = counted_by(grounds, male).filter(id => not knew.has(id))
  expect sight.all(id => around.has(id)) and Set.of(sight).size == sight.size
  expect sight.size <= min(around.size, most) <= sight.size + around.count(id => knew.has(id))
  @check_sight(male, sight, grounds)
}

fn Witness.check_sight(edit self, male: MaleId, sight: [TrinketId], grounds: Grounds) {
  @males[male].check_sight(sight, grounds.society.minds[male].taste)
  if not sight.is_empty() { @sights += 1 }
}

pub fn Witness.check_females(edit self, before: [Female], forest: Forest) {
  for k, was in before {
    if was.mood != :watching or forest.females[k].mood == :watching { continue }
    expect (was.body.at - land.courts[was.court]).length() < 4
    @females[k].check_sight(forest.grounds.in_court(was.court), taste_of(forest.females[k]))
    @sights += 1
  }
}

// No taste has changed, and no trinket has changed hands, except as he saw.
pub fn Witness.check_notes(self, forest: Forest) {
  @diary.check_stories(forest.grounds)
  expect @males == forest.grounds.society.minds.map(mind => Memory.of(mind.taste))
  expect @females == forest.females.map(female => Memory.of(taste_of(female)))
}
