// What there is to know about one female.
import ../rules/places { MaleId }
import ../rules/trinkets { Color }
import ./courtship { Courtship, FemaleId }
import ./female { Female, Mood, Verdict }
import ./names { name_of_female }
import ./score { Earning, Score }

// `doing` leads up to the name of her `host`. `leader` comes with the score that he leads by.
pub data FemaleProfile {
  id: FemaleId,
  name: Text,
  doing: Text,
  host: MaleId,
  bars: List<Int>,
  verdict: Verdict?,
  leader: (MaleId, Int)?,
  chosen: MaleId?,
}

pub fn FemaleProfile.of(female: Female, courtship: Courtship) -> FemaleProfile {
  FemaleProfile {
    id: female.id,
    name: name_of_female(female.id),
    doing: describe(female.mood),
    host: female.court,
    bars: Color.all.map(color => female.bar(color)),
    verdict: female.verdict,
    leader: courtship.best_for(female.id).map(dance => (dance.male, dance.score)),
    chosen: courtship.choices[female.id],
  }
}

table describe(mood: Mood) -> Str {
  :arriving    => "On her way to visit"
  :watching    => "Visiting"
  :delighted   => "Admiring"
  :seeking     => "Flying to her chosen"
  :celebrating => "Celebrating her choice of"
}

// The colors that the court had in its pattern.
pub fn shown_in(score: Score) -> List<Earning> {
  score.earnings.filter(earning => earning.count > 0)
}

pub fn sum_of(score: Score) -> Text {
  terms = shown_in(score).map(earning => earning.points().with_commas())
  total = score.total().with_commas()
  if terms.size < 2 { total } else { "{terms.join(" + ")} = {total}" }
}

pub fn words_for(earning: Earning) -> Text {
  "{earning.count} {earning.color.name}, {if earning.is_together { "together" } else { "split up" }}"
}

pub fn working_for(earning: Earning) -> Text {
  doubling = if earning.is_together { " × 2" } else { "" }
  "{earning.count} × {earning.bar}{doubling} = {earning.points().with_commas()}"
}
