// A forest that an onlooker can inspect between the parts of each step. The onlookers are in
// witness.tests, matches.tests and umpire.tests.
import shading { Vec2 }
import ../rules/places { MaleId }
import ../rules/trinkets { Color, TrinketId }
import ./body { Body }
import ./female { Female }
import ./forest { Forest, step_in_parts }
import ./grounds { Grounds, counted_by }
import ./male { Male, is_glance_due }
import ./sowing { Choice }

// The part of a step that has just been taken, with what was so before it. A male's `turn` is his
// `act`, then any `glance`, and then any scolding that he gets.
pub type Part =
  | clock(seconds: F32)
  | passers_by
  | floods
  | act(Outset)
  | glance(male: MaleId, knew: List<TrinketId>)
  | turn(Outset)
  | females(before: List<Female>, were_dancing: List<Bool>)

// A male as his turn begins. `body` is where his is about to be.
pub data Outset {
  male: Male,
  body: Body,
  held: TrinketId?,
  knew: List<TrinketId>,
  will_glance: Bool,
}

pub fn Outset.of(male: Male, grounds: Grounds, seconds: F32) -> Outset {
  var body = male.body
  body.step(seconds)
  Outset {
    male,
    body,
    held: grounds.in_beak(male.id),
    knew: counted_by(grounds, male.id),
    will_glance: is_glance_due(male, seconds),
  }
}

// A step lasts from no time at all to several seconds, in which a bird can fly a whole trip.
pub const step_lengths: List<F32> = [0, 0.008, 0.016, 0.033, 0.1, 0.1, 0.1, 0.25, 0.25, 3]

// Something that the viewer does.
pub type Whim = scatter(Choice, Vec2) | flood(Choice) | sweep(Color)

fn carry_out(whim: Whim, edit forest: Forest) {
  match whim {
    :scatter(choice, at) => forest.scatter(choice, at, 9)
    :flood(choice) => forest.flood(choice)
    :sweep(color) => forest.sweep(color)
  }
}

// The `twin` goes through the same whims and steps, but by `Forest.step` itself.
pub type Watched { pub readonly forest: Forest, twin: Forest }

pub fn Watched.of(forest: Forest) -> Watched { Watched { forest, twin: forest } }

pub fn Watched.indulge(edit self, whim: Whim) {
  carry_out(whim, edit @forest)
  carry_out(whim, edit @twin)
}

pub fn Watched.step(edit self, seconds: F32, look: fn(Part, Forest)) {
  step_in_parts(edit @forest, seconds, look)
  @twin.step(seconds)
}

// Whether what the onlooker saw is what would have happened without him.
pub fn Watched.matches_its_twin(self) -> Bool {
  @forest.grounds.society == @twin.grounds.society
    and @forest.grounds.pieces == @twin.grounds.pieces
    and @forest.males == @twin.males
    and @forest.females == @twin.females
    and @forest.fashion == @twin.fashion
    and @forest.courtship == @twin.courtship
}
