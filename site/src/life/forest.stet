// Everything that lives in the forest, or lies about in it.
import shading { Vec2 }
import ../rules/places { bird_count }
import ../rules/trinkets { Color }
import ./fashion { Fashion, day_seconds }
import ./founding
import ./grounds { Grounds }
import ./male { Male }
import ./passers_by { PassersBy }
import ./sowing { Choice, Flood }
import ./visitor { Visitor, visitor_count }

pub type Forest {
  pub readonly grounds: Grounds,
  pub readonly males: List<Male>,
  pub readonly visitors: List<Visitor>,
  pub readonly fashion: Fashion,
  passers_by: PassersBy,
  floods: List<Flood> = [],
}

pub fn Forest.new(seed: Int, start: F64 = 0.0) -> Forest {
  var grounds = Grounds.new(seed)
  grounds.pass_time(start)
  founding.furnish_courts(edit grounds)
  males = List.filled_by(bird_count, id => Male.new(id, edit grounds))
  visitors = List.filled_by(visitor_count, k => Visitor.new(k * bird_count / visitor_count))
  Forest { grounds, males, visitors, fashion: Fashion.new(), passers_by: PassersBy.new() }
}

// The forest that the viewer finds has been going since yesterday, so its trinkets have stories.
// The page waits for this, so it starts late in that day.
pub fn Forest.settled() -> Forest {
  var forest = Forest.new(1, start: F64(day_seconds - 70))
  forest.skip(95)
  forest
}

pub fn Forest.step(edit self, seconds: F32) {
  @grounds.pass_time(seconds)
  @passers_by.step(edit @grounds, seconds)
  for edit flood in @floods { flood.step(edit @grounds, seconds) }
  @floods.retain(flood => not flood.is_over())
  for id in 0..bird_count {
    @males[id].step(edit @grounds, seconds)
    if @males[id].trespass() is some(court) {
      @males[court].scold(copy @males[id].body.at, edit @grounds)
    }
  }

  for edit visitor in @visitors {
    visitor.step(edit @males[visitor.court], edit @grounds, seconds)
  }

  @fashion.step(@grounds.society, @grounds.now)
}

// Passes time in long steps, which is quicker, and would only look jerky if anyone were watching.
pub fn Forest.skip(edit self, seconds: Int) {
  for _ in 0..seconds * 4 { @step(0.25) }
}

// The patter brings nearby males to look.
pub fn Forest.scatter(edit self, choice: Choice, at: Vec2, count: Int) {
  sowing.throw(edit @grounds, choice, at, count)
  for edit male in @males { male.hear_patter(at, edit @grounds) }
}

pub fn Forest.flood(edit self, choice: Choice) { @floods.push(Flood.of(choice)) }

pub fn Forest.sweep(edit self, color: Color) {
  @floods.retain(flood => flood.choice.color != color)
  sowing.sweep(edit @grounds, color)
}
