// What there is to know about one male.
import ../rules/places { MaleId }
import ../rules/taste { is_fair_sight }
import ../rules/trinkets { Color, TrinketId, color_of, kind_of }
import ./conduct { is_after_the_trophy }
import ./courtship { Courtship }
import ./errands { Errand }
import ./grounds { Grounds }
import ./male { Male }
import ./names { name_of_male }
import ./rivalry

// `bars` has each color's worth as a percentage of the most that any can have, and `time_shares`
// has the percentage of his life that each pursuit has taken. `doing` leads up to the name of any
// neighbor whom he's `spying_on`.
pub data MaleProfile {
  id: MaleId,
  name: Text,
  doing: Text,
  spying_on: MaleId?,
  favorite: Color,
  bars: List<Int>,
  time_shares: List<Int>,
  is_guarding: Bool,
  admirers: Int,
  times_chosen: Int,
  days_won: Int,
}

pub fn MaleProfile.of(male: Male, grounds: Grounds, courtship: Courtship) -> MaleProfile {
  taste = grounds.society.minds[male.id].taste
  lifetime = max(male.time_spent.sum(), 1.0)
  MaleProfile {
    id: male.id,
    name: name_of_male(male.id),
    doing: about_trophy(male, grounds)
      else describe(male.errand, grounds.in_beak(male.id).map(noun) else "something"),
    spying_on: if male.errand is :spy(court, _) { court } else { none },
    favorite: grounds.society.favorite(male.id),
    bars: Color.all.map(color => taste.bar(color)),
    time_shares: male.time_spent.map(
      seconds => (seconds * 100.0 / lifetime).round().to_int_clamped()
    ),
    is_guarding: grounds.society.is_guarded[male.id],
    admirers: male.admirers,
    times_chosen: courtship.times_chosen[male.id],
    days_won: courtship.days_won[male.id],
  }
}

// The rule about seeing holds of the bars that the viewer is shown, too.
pub proof fn his_bars_follow_a_sight(
  male: Male,
  before: Grounds,
  sight: [Color],
  after: Grounds,
  color: Color,
  courtship: Courtship,
) {
  require is_fair_sight(
    before.society.minds[male.id].taste,
    sight,
    after.society.minds[male.id].taste,
  )

  spec was = MaleProfile.of(male, before, courtship).bars[Int(color)]
  spec now = MaleProfile.of(male, after, courtship).bars[Int(color)]

  claim if sight.has(color) { now <= was } else { now >= was }
}

fn noun(id: TrinketId) -> Text {
  color = color_of(id)
  "{if color == :orange { "an" } else { "a" }} {color.name} {kind_of(id).noun}"
}

// What he's doing, if he's a rival and it's about the trophy.
fn about_trophy(male: Male, grounds: Grounds) -> Text? {
  claim (result == "After the trophy, spying on") == is_after_the_trophy(male, grounds)

  trophy = try rivalry.trophy_for(male.id, grounds)
  match male.errand {
    :spy(_, _) if rivalry.leads_to_trophy(male.id, male.errand, grounds) =>
      "After the trophy, spying on"
    :snatch(id, _) if id == trophy => "Going after the trophy"
    :set_down(_, _) if grounds.in_beak(male.id) == trophy => "Finding a place for the trophy"
    else => none
  }
}

fn describe(errand: Errand, carried: Str) -> Text {
  match errand {
    :keep_watch(_) => "Keeping watch"
    :scold(_) => "Scolding an intruder"
    :dance => "Dancing for a visitor"
    :scout(_, _) => "Searching the ground"
    :fetch(id) => "Going after {noun(id)}"
    :spy(_, _) => "Spying on"
    :snatch(id, _) => "Making for {noun(id)} that isn't his"
    :rearrange(_, _) => "Rearranging his court"
    :set_down(_, _) => "Finding a place for {carried}"
    :weed(id) => "Tiring of {noun(id)}"
    :throw_out(_) => "Throwing out {carried}"
  }
}
