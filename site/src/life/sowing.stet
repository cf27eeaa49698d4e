// What the viewer does with the tin.
import shading { Vec2, vec2 }
import ../rules/society { are_males_left_alone }
import ../rules/trinkets { Color, Kind, color_of, kind_of, supply }
import ./grounds { Grounds }
import ./land

pub const handful_size = 9
pub const flood_size = 1600
const flood_per_second = 400.0

// With no kind, it's a mixture.
pub data Choice { color: Color, kind: Kind? }

// How many the tin has that would do.
pub fn stock(grounds: Grounds, choice: Choice) -> Int {
  grounds.society.ledger.contents(:tin(choice.color))
    .count(id => choice.kind is none or choice.kind == kind_of(id))
}

// Returns whether the tin had anything to throw.
pub fn throw(edit grounds: Grounds, choice: Choice, at: Vec2, count: Int) -> ignorable Bool {
  var has_thrown = false
  for _ in 0..count {
    near = grounds.somewhere_near(at, 2)
    thrown = grounds.scatter(choice.color, choice.kind, at.mix(near, 0.3), near, by_viewer: true)
    if thrown is not none { has_thrown = true }
  }

  has_thrown
}

// Takes back all of a color that no male has claimed.
pub fn sweep(edit grounds: Grounds, color: Color) {
  claim are_males_left_alone((old grounds).society, grounds.society)

  for id in 0..supply {
    if color_of(id) == color and grounds.place_of(id) is :ground(_) {
      grounds.sweep_up(id, by_viewer: true)
    }
  }
}

// A flood rains on the whole forest for a few seconds.
pub type Flood { pub readonly choice: Choice, fallen: Int = 0, seconds: F64 = 0.0 }

pub fn Flood.of(choice: Choice) -> Flood { Flood { choice } }

pub fn Flood.is_over(self) -> Bool { @fallen == flood_size }

pub fn Flood.step(edit self, edit grounds: Grounds, seconds: F64) {
  claim are_males_left_alone((old grounds).society, grounds.society)

  @seconds += seconds
  while not @is_over() and F64(@fallen) < @seconds * flood_per_second {
    @fallen += 1
    near = vec2(grounds.between(0, land.size.x), grounds.between(0, land.size.y))
    grounds.scatter(@choice.color, @choice.kind, near - vec2(0.8, 3), near, by_viewer: true)
  }
}
