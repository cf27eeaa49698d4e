// A male, who divides his time among four pursuits.
import shading { Vec2, vec2 }
import ../rules/places { MaleId }
import ../rules/trinkets { color_of }
import ./body { Body }
import ./conduct {
  has_kept_the_trophy, has_looked_around, has_looked_into, has_seen_his_loot, is_after_the_trophy,
  is_beside, is_fair_turn, is_trophy_to,
}
import ./designs { slot_position }
import ./errands { Errand, further_tries, moves_in_a_bout }
import ./grounds { Grounds }
import ./land
import ./rivalry

// A court is guarded while its owner is this near its middle.
pub const guard_radius: F32 = 4

// He hears a handful fall from this far off.
const earshot: F32 = 18

pub type Pursuit = searching | guarding | arranging | stealing

// `leanings` is his character, as a weight for each pursuit, and `time_spent` has seconds for each.
pub type Male {
  pub readonly id: MaleId,
  pub readonly body: Body,
  pub readonly errand: Errand = :keep_watch(0),
  pub readonly pursuit: Pursuit = :guarding,
  leanings: [F64; 4],
  until_glance: F32 = 0,
  curious_about: Vec2? = none,
  pub readonly admirers: Int = 0,
  pub readonly time_spent: [F64; 4] = [0.0; 4],
}

pub fn Male.new(id: MaleId, edit grounds: Grounds) -> Male {
  var leanings = [0.0; 4]
  for edit leaning in leanings { leaning = 0.4 + grounds.rng.float() }
  Male { id, body: Body.new(land.courts[id]), leanings }
}

// `has_audience` is whether he's dancing for a female who's still watching.
pub fn Male.step(edit self, edit grounds: Grounds, seconds: F32, has_audience: Bool) {
  claim if has_audience and old @errand is :dance { @errand is :dance }
  claim has_kept_the_trophy(old self, old grounds, self, grounds)
  claim is_fair_turn(old grounds, @id, @body.at, grounds)
  claim if has_seen_his_loot(old self, (old grounds).society) {
    has_seen_his_loot(self, grounds.society)
  }

  // Nothing that he sees on the way turns him from the trophy before he has had his look.
  claim if is_after_the_trophy(old self, old grounds) and not (old @body).is_done_after(seconds) {
    @errand == old @errand
  }

  @act(edit grounds, seconds, has_audience)
  @glance_if_due(edit grounds, seconds)
}

fn Male.act(edit self, edit grounds: Grounds, seconds: F32, has_audience: Bool) {
  claim if has_audience and old @errand is :dance { @errand is :dance }
  claim has_kept_the_trophy(old self, old grounds, self, grounds)
  claim is_fair_turn(old grounds, @id, @body.at, grounds)
  claim if has_seen_his_loot(old self, (old grounds).society) {
    has_seen_his_loot(self, grounds.society)
  }

  // His taste changes only by one sight of his own, of what's around him or of a court that he's
  // at.
  claim identical(grounds.society.minds, (old grounds).society.minds)
    or has_looked_around(old grounds, @id, @body.at, grounds)
    or (old @errand is :spy(court, _)
      and is_beside(@body.at, court)
      and has_looked_into((old grounds).society, @id, court, grounds.society))

  @time_spent[Int(@pursuit)] += seconds
  @body.step(seconds)
  grounds.set_guarded(@id, @is_home())
  if @next_errand(has_audience, edit grounds) is some(next) { @begin(next, edit grounds) }
}

// Returns none while he carries on with the errand in hand.
fn Male.next_errand(edit self, has_audience: Bool, edit grounds: Grounds) -> Errand? {
  // A thief goes home the moment that the owner is back, since he can't take anything now.
  if @errand is :snatch(_, court) and grounds.society.is_guarded[court] { return :keep_watch(1) }

  if not @body.is_done() { return none }

  // A dancer goes straight on, since she might leave off during the shortest break.
  if has_audience { return :dance }

  // Otherwise the errand gets done, and either leads to another or leaves him free.
  @errand.finish(@id, @body, edit grounds) else @choose(edit grounds)
}

fn Male.glance_if_due(edit self, edit grounds: Grounds, seconds: F32) {
  claim if old @until_glance - seconds <= 0 {
    has_looked_around(old grounds, @id, @body.at, grounds)
  } else {
    identical(grounds.society, (old grounds).society)
  }

  claim if is_after_the_trophy(old self, old grounds) { @errand == old @errand }

  @until_glance -= seconds
  if @until_glance <= 0 { @glance(edit grounds) }
}

fn Male.glance(edit self, edit grounds: Grounds) {
  @until_glance = grounds.between(0.5, 1.1)
  prize = errands.glance(@id, @body.at, edit grounds)
  if prize is some(id)
      and @errand.can_wait()
      and not rivalry.leads_to_trophy(@id, @errand, grounds) {
    @begin(:fetch(id), edit grounds)
  }
}

// If he's busy, he'll go and look as soon as he's free.
pub fn Male.hear_patter(edit self, at: Vec2, edit grounds: Grounds) {
  is_on_his_way = @errand is :scout(spot, _) and (spot - at).length() < 6
  if (@body.at - at).length() >= earshot or is_on_his_way { return }
  @curious_about = land.open_ground(grounds.somewhere_near(at, 3))
  if @errand.can_wait() { @begin(@choose(edit grounds), edit grounds) }
}

// The court that he's snooping in or robbing.
pub fn Male.trespass(self) -> MaleId? {
  match @errand {
    :spy(court, _) if @body.has_arrived() => court
    :snatch(_, court) => court
    else => none
  }
}

fn Male.is_idle_at_home(self) -> Bool {
  @is_home() and @errand is :keep_watch(_) | :rearrange(_, _)
}

pub fn Male.scold(edit self, intruder: Vec2, edit grounds: Grounds) {
  if @is_idle_at_home() { @begin(:scold(intruder), edit grounds) }
}

// For a visitor, he'll even put off a trip that he has only just begun.
pub fn Male.dance(edit self, edit grounds: Grounds) {
  if @is_home() and @errand.can_wait() { @begin(:dance, edit grounds) }
}

pub fn Male.win_admirer(edit self) { @admirers += 1 }

pub fn Male.is_home(self) -> Bool { (@body.at - land.courts[@id]).length() <= guard_radius }

fn Male.choose(edit self, edit grounds: Grounds) -> Errand {
  claim result is not :snatch(_, _) | :throw_out(_)
  claim if result is :weed(id) { not is_trophy_to(@id, id, old grounds) }

  if @curious_about.take() is some(spot) { return :scout(spot, 0) }

  // The more of his favorite color he has, the more he stays at home with it.
  favorite = grounds.society.favorite(@id)
  treasures = grounds.in_court(@id).count(id => color_of(id) == favorite)
  chore = errands.next_chore(@id, moves_in_a_bout, grounds)

  var urges = copy @leanings
  urges[Int(Pursuit.guarding)] *= 0.3 + F64(treasures) * 0.15
  urges[Int(Pursuit.stealing)] *= 1.4
  urges[Int(Pursuit.arranging)] *= if chore is none { 0.0 } else { 2.0 }
  match Pursuit.all[grounds.rng.weighted(urges) else panic("he has no urges")] {
    :searching => errands.search(@id, further_tries, edit grounds)
    :stealing => errands.raid(@id, further_tries, edit grounds)
    :guarding => :keep_watch(grounds.between(3, 7))
    :arranging => chore else panic("there's nothing to arrange")
  }
}

fn Male.begin(edit self, errand: Errand, edit grounds: Grounds) {
  @errand = errand
  @pursuit = @pursuit_of(errand)
  home = land.courts[@id]
  match errand {
    :keep_watch(seconds) => @body.go(@post(edit grounds), home, :upright, seconds)
    :scold(toward) =>
      @body.go(home + (toward - home).normalize_or_zero() * 2.2, toward, :scolding, 0.9)
    :dance => @body.go(home + vec2(2.3, -2.1), home - vec2(9, 0), :dancing, 4)
    :scout(spot, _) => @body.go(spot, spot * 2 - @body.at, :peering, 0.7)
    :spy(court, _) => @body.go(@lookout(court), land.courts[court], :peering, 0.9)
    :snatch(id, _) => @body.go_and_peck(grounds.pieces[id].at, stay: 0.6)
    :fetch(id) | :rearrange(id, _) | :weed(id) => @body.go_and_peck(grounds.pieces[id].at)
    :set_down(slot, _) => @body.go_and_peck(slot_position(@id, slot))
    :throw_out(spot) => @body.go(home.mix(spot, 0.8), spot, :peering, 0.2)
  }
}

// Carrying something home is part of whichever pursuit got it for him.
fn Male.pursuit_of(self, errand: Errand) -> Pursuit {
  match errand {
    :keep_watch(_) | :scold(_) | :dance => :guarding
    :scout(_, _) | :fetch(_) => :searching
    :spy(_, _) | :snatch(_, _) => :stealing
    :rearrange(_, _) | :weed(_) | :throw_out(_) => :arranging
    :set_down(_, _) => @pursuit
  }
}

// He keeps watch from one side of his bower or the other.
fn Male.post(self, edit grounds: Grounds) -> Vec2 {
  side: F32 = if grounds.rng.chance(0.5) { 1 } else { -1 }
  land.courts[@id] + vec2(side * grounds.between(2.5, 2.9), grounds.between(-2, -1))
}

// He spies from just outside the near edge of a court.
fn Male.lookout(self, court: MaleId) -> Vec2 {
  land.courts[court] + (@body.at - land.courts[court]).normalize_or_zero() * (land.court_radius + 1)
}
