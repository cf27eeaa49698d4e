// A female, who goes from court to court. She has her own taste, which is formed as a male's is.
import shading { vec2 }
import ../rules/places { BirdId }
import ../rules/taste { Taste, is_fair_sight, is_taken_in }
import ../rules/trinkets { color_of }
import ./body { Body }
import ./grounds { Grounds }
import ./land
import ./male { Male }
import ./score { Score, layout_of }

pub const visitor_count = 60
const watching_seconds: F32 = 3.5

pub type Mood = arriving | watching | delighted

// What she made of a male's court.
pub data Verdict { male: BirdId, score: Score }

// `standard` is a running average of her scores, which a court has to beat. `verdict` is her last.
pub type Visitor {
  pub readonly body: Body,
  pub readonly court: BirdId,
  pub readonly mood: Mood = :watching,
  taste: Taste,
  standard: Int = 0,
  pub readonly verdict: Verdict? = none,
}
  // Her taste changes only when she judges a court.
  claim every method except [step, judge] { identical(@taste, old @taste) }

pub fn Visitor.new(court: BirdId) -> Visitor {
  Visitor { body: Body.new(land.bower(court)), court, taste: Taste.new() }
}

// `host` owns the court that she's visiting.
pub fn Visitor.step(edit self, edit host: Male, edit grounds: Grounds, seconds: F32) {
  spec sight = (old grounds).in_court(old @court).map(color_of)

  // She takes in the court that she has been watching as she leaves off, and at no other time.
  claim if old @mood == :watching and @mood != :watching {
    is_fair_sight(old @taste, sight, @taste) and is_taken_in(old @taste, sight, @taste)
  } else {
    identical(@taste, old @taste)
  }

  @body.step(seconds)
  if @mood == :watching and not @body.is_done() { host.dance(edit grounds) }
  if not @body.is_done() { return }
  match @mood {
    :arriving => @stay(:watching, watching_seconds + grounds.between(0, 2))
    :watching => {
      if @judge(grounds) and host.errand is :dance {
        host.win_admirer()
        @stay(:delighted, 2.5)
      } else {
        @move_on(edit grounds)
      }
    }
    :delighted => @move_on(edit grounds)
  }
}

fn Visitor.stay(edit self, mood: Mood, seconds: F32) {
  @mood = mood
  @body.go(
    @body.at,
    @body.at + vec2(1, 0),
    if mood == :delighted { :dancing } else { :upright },
    seconds,
  )
}

// Returns whether the court is better than she's used to.
fn Visitor.judge(edit self, grounds: Grounds) -> Bool {
  claim is_fair_sight(old @taste, grounds.in_court(@court).map(color_of), @taste)
  claim is_taken_in(old @taste, grounds.in_court(@court).map(color_of), @taste)

  score = Score.of(layout_of(@court, grounds), @taste)
  @taste.see(grounds.in_court(@court).map(color_of))

  is_impressive = score.total() > @standard
  @standard = (@standard + score.total()) / 2
  @verdict = Verdict { male: @court, score }
  is_impressive
}

fn Visitor.move_on(edit self, edit grounds: Grounds) {
  @court = grounds.rng.choice(land.neighbors[@court]) else panic("the court has no neighbors")
  @mood = :arriving
  in_avenue = grounds.somewhere_near(land.bower(@court), 0.3)
  @body.go(in_avenue, in_avenue + vec2(1, 0), :upright, 0)
}
