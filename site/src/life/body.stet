// How a bird gets about. It hops short distances, and flies long ones.
import math { pi }
import shading { Vec2, abs, mix, sin, smoothstep, vec2 }

const longest_hop: F32 = 4.5
const hopping_speed: F32 = 3.6
const flying_speed: F32 = 8

// How far ahead of its feet a bird's beak touches the ground.
pub const beak_reach: F32 = 1.0

pub type Pose = upright | pecking | peering | scolding | dancing | leaping

// A bird is always on a trip `from` one point `to` another, or waiting at the end of one. `side` is
// 1 if it will then face right, and -1 for left. `facing`, `height`, `bow` and `flourish` change
// smoothly, and are only for drawing.
pub type Body {
  pub readonly at: Vec2,
  from: Vec2,
  to: Vec2,
  side: F32 = 1,
  elapsed: F32 = 0,
  stay: F32 = 0,
  pub readonly pose: Pose = :upright,
  pub readonly facing: F32 = 1,
  pub readonly height: F32 = 0,
  pub readonly bow: F32 = 0,
  pub readonly flourish: F32 = 0,
}
  claim @side == 1 or @side == -1

pub fn Body.new(at: Vec2) -> Body { Body { at, from: at, to: at } }

// Sets off for a point, to stay there for some seconds, turned `toward` another.
pub fn Body.go(edit self, to: Vec2, toward: Vec2, pose: Pose, stay: F32) {
  (@from, @to, @elapsed) = (@at, to, 0)
  (@side, @pose, @stay) = (side_of(toward - to), pose, stay)
}

// Sets off to stand with its beak on a point.
pub fn Body.go_and_peck(edit self, target: Vec2, stay: F32 = 0.35) {
  @go(target - vec2(side_of(target - @at) * beak_reach, 0), target, :pecking, stay)
}

fn side_of(offset: Vec2) -> F32 {
  if offset.x < 0 { -1 } else { 1 }
}

// Where its breast is in the picture.
pub fn Body.middle(self) -> Vec2 { @at - vec2(0, 0.7 + @height) }

// Where its beak would touch the ground.
pub fn Body.reach(self) -> Vec2 {
  claim identical(result, @at + vec2(1, 0)) or identical(result, @at + vec2(-1, 0))

  @at + vec2(@side * beak_reach, 0)
}

fn Body.distance(self) -> F32 { (@to - @from).length() }

fn Body.trip_seconds(self) -> F32 {
  if @distance() > longest_hop {
    0.4 + @distance() / flying_speed
  } else {
    @distance() / hopping_speed
  }
}

pub fn Body.has_arrived(self) -> Bool { @elapsed >= @trip_seconds() }

pub fn Body.is_flying(self) -> Bool { @distance() > longest_hop and not @has_arrived() }

pub fn Body.is_done(self) -> Bool { @elapsed >= @trip_seconds() + @stay }

pub spec fn Body.is_done_after(self, seconds: F32) -> Bool {
  @elapsed + seconds >= @trip_seconds() + @stay
}

pub fn Body.step(edit self, seconds: F32) {
  @elapsed += seconds
  if @has_arrived() { @stand(seconds) } else { @travel(seconds) }
}

fn Body.stand(edit self, seconds: F32) {
  @at = @to
  @height = ease(@height, 0, seconds * 2)
  @facing = ease(@facing, @side, seconds)
  @bow = ease(
    @bow,
    match @pose {
      :pecking => 1
      :peering => 0.35
      else => 0
    },
    seconds,
  )
  @flourish = ease(@flourish, if @pose is :scolding | :dancing | :leaping { 1 } else { 0 }, seconds)
}

fn Body.travel(edit self, seconds: F32) {
  (progress, way) = (@elapsed / @trip_seconds(), @to - @from)
  if @is_flying() {
    along = mix(progress, smoothstep(0, 1, progress), 0.7)
    @at = @from.mix(@to, along) + way.perpendicular() * (sin(along * pi) * 0.08)
    @height = ease(@height, sin(progress * pi) * min(@distance() * 0.16, 2.2), seconds)
  } else {
    @at = @from.mix(@to, progress)
    @height = ease(@height, abs(sin(progress * pi * @distance().ceil())) * 0.3, seconds * 2)
  }

  @facing = ease(@facing, if abs(way.x) > 0.5 { side_of(way) } else { @side }, seconds)
  @bow = ease(@bow, 0, seconds)
  @flourish = ease(@flourish, 0, seconds)
}

fn ease(value: F32, goal: F32, seconds: F32) -> F32 { mix(value, goal, min(seconds * 16, 1)) }
