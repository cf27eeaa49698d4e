// A female, who goes from court to court. She has her own taste, which is formed as a male's is.
import shading { vec2 }
import ../rules/places { MaleId, male_count }
import ../rules/taste { Taste, is_fair_sight, is_taken_in }
import ../rules/trinkets { Color, color_of }
import ./body { Body, Pose }
import ./calendar { day_at }
import ./courtship { Courtship, FemaleId, differs_only_in_dances, female_count }
import ./grounds { Grounds }
import ./land
import ./male { Male }
import ./score { Score, is_true_likeness, layout_of }

const watching_seconds: F32 = 3.5
const celebrating_seconds: F32 = 5

// The first three make up a visit. She's `seeking` on her way to the male whom she chose.
pub type Mood = arriving | watching | delighted | seeking | celebrating

// What she made of a male's court. The visit has counted if he was dancing.
pub data Verdict { male: MaleId, score: Score, has_counted: Bool = false }

// `standard` is a running average of her scores, which a court has to beat. `verdict` is her last.
// `set_out_on` is the day on which she last set out for a court.
pub type Female {
  pub readonly id: FemaleId,
  pub readonly body: Body,
  pub readonly court: MaleId,
  pub readonly mood: Mood = :watching,
  taste: Taste,
  standard: Int = 0,
  pub readonly verdict: Verdict? = none,
  set_out_on: Int = 0,
}
  // Her taste changes only when she judges a court.
  claim every method except [step, judge] { identical(@taste, old @taste) }

// The females start out evenly spread among the courts.
pub fn Female.new(id: FemaleId) -> Female {
  court = id * male_count / female_count
  Female { id, body: Body.new(land.bower(court)), court, taste: Taste.new() }
}

pub fn Female.bar(self, color: Color) -> Int { @taste.bar(color) }

// Whether she's still watching this male, or else her last score was for him as he danced, and is
// among the day's dances.
pub spec fn Female.keeps_visit_to(self, male: MaleId, courtship: Courtship) -> Bool {
  if @mood == :watching { return @court == male }
  @verdict is some(verdict)
    and verdict.male == male
    and verdict.has_counted
    and any dance in courtship.dances {
      (dance.female, dance.male, dance.score) == (@id, male, verdict.score.total())
    }
}

// `host` owns the court that she's at, or on her way to.
pub fn Female.step(
  edit self,
  edit host: Male,
  edit grounds: Grounds,
  edit courtship: Courtship,
  seconds: F32,
) {
  proved require courtship.day >= day_at(grounds.now)

  spec sight = (old grounds).in_court(old @court).map(color_of)

  // She takes in the court that she has been watching as she leaves off, and at no other time.
  claim if old @mood == :watching and @mood != :watching {
    is_fair_sight(old @taste, sight, @taste) and is_taken_in(old @taste, sight, @taste)
  } else {
    identical(@taste, old @taste)
  }

  // The visit counts just if he's dancing then, and it's kept as she scored it and as it lay.
  claim differs_only_in_dances(old courtship, courtship)
  claim if old @mood == :watching and @mood != :watching and (old host).errand is :dance {
    courtship.dances.last() is some(dance)
      and courtship.dances == (old courtship).dances + [dance]
      and (dance.female, dance.male) == (@id, old @court)
      and is_true_likeness(dance.layout, old @court, grounds)
      and dance.score == Score.of(dance.layout, old @taste).total()
  } else {
    courtship.dances == (old courtship).dances
  }

  claim if (old host).errand is :dance {
    host.errand is :dance and (old @mood != :watching or @keeps_visit_to(old @court, courtship))
  }

  // Celebrating is nothing to him, and no female changes who guards, knows or owns what.
  claim if old @mood != :watching { identical(host, old host) }
  claim identical(grounds.society, (old grounds).society)

  // She sets out to celebrate only with the male whom she chose.
  claim if @mood == :seeking and old @mood != :seeking { courtship.choices[@id] == @court }

  @body.step(seconds)
  if @mood == :watching and not @body.is_done() { host.dance(edit grounds) }
  if not @body.is_done() { return }
  match @mood {
    :arriving => @stay(:watching, watching_seconds + grounds.between(0, 2))
    :watching => {
      is_impressed = @judge(grounds)
      @leave_off(is_impressed, edit host, edit grounds, edit courtship)
    }
    :seeking => @stay(:celebrating, celebrating_seconds)
    :delighted | :celebrating => @move_on(edit grounds, courtship)
  }
}

fn Female.leave_off(
  edit self,
  is_impressed: Bool,
  edit host: Male,
  edit grounds: Grounds,
  edit courtship: Courtship,
) {
  if host.errand is not :dance { return @move_on(edit grounds, courtship) }

  edit verdict = @verdict else panic("she has just judged the court")
  verdict.has_counted = true
  courtship.record(@id, @court, verdict.score.total(), layout_of(@court, grounds))
  if not is_impressed { return @move_on(edit grounds, courtship) }

  host.win_admirer()
  @stay(:delighted, 2.5)
}

fn Female.stay(edit self, mood: Mood, seconds: F32) {
  @mood = mood
  pose = match mood {
    :delighted => Pose.dancing
    :celebrating => Pose.leaping
    else => Pose.upright
  }

  @body.go(@body.at, @body.at + vec2(1, 0), pose, seconds)
}

// Returns whether the court is better than she's used to.
fn Female.judge(edit self, grounds: Grounds) -> Bool {
  claim is_fair_sight(old @taste, grounds.in_court(@court).map(color_of), @taste)
  claim is_taken_in(old @taste, grounds.in_court(@court).map(color_of), @taste)

  score = Score.of(layout_of(@court, grounds), @taste)
  @taste.see(grounds.in_court(@court).map(color_of))

  is_impressive = score.total() > @standard
  @standard = (@standard + score.total()) / 2
  @verdict = Verdict { male: @court, score }
  is_impressive
}

// Her first flight of a day is to the male whom she chose the day before.
fn Female.move_on(edit self, edit grounds: Grounds, courtship: Courtship) {
  if @set_out_on < courtship.day and courtship.choices[@id] is some(chosen) {
    (@court, @mood) = (chosen, :seeking)
  } else {
    @court = grounds.rng.choice(land.neighbors[@court]) else panic("the court has no neighbors")
    @mood = :arriving
  }

  @set_out_on = courtship.day
  in_avenue = grounds.somewhere_near(land.bower(@court), 0.3)
  @body.go(in_avenue, in_avenue + vec2(1, 0), :upright, 0)
}
