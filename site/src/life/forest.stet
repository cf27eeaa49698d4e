// Everything that lives in the forest, or lies about in it.
import shading { Vec2 }
import ../rules/places { MaleId, male_count }
import ../rules/society { Society, are_males_left_alone }
import ../rules/trinkets { Color, TrinketId }
import ./calendar { day_at, day_seconds }
import ./conduct { has_seen_his_loot, is_fair_turn, is_inside_ring }
import ./courtship {
  Courtship, FemaleId, differs_only_in_dances, female_count, have_chosen_fairly, is_fairly_won,
  keeps_its_still_lifes,
}
import ./fashion { Fashion }
import ./female { Female }
import ./founding
import ./grounds { Grounds }
import ./male { Male }
import ./passers_by { PassersBy }
import ./score { is_true_likeness }
import ./sowing { Choice, Flood }
import ./trophy { Trophy }

pub type Forest {
  pub readonly grounds: Grounds,
  pub readonly males: List<Male>,
  pub readonly females: List<Female>,
  pub readonly fashion: Fashion,
  pub readonly courtship: Courtship,
  passers_by: PassersBy,
  floods: List<Flood> = [],
} where males.size == male_count and females.size == female_count
  claim every id: FemaleId { @females[id].id == id }
  claim every id: MaleId { @males[id].id == id }
  // A court is marked as guarded when its owner's body is inside its ring, and only then.
  claim every id: MaleId {
    @grounds.society.is_guarded[id] == is_inside_ring(@males[id].body.at, id)
  }
  // A thief only ever makes for something that he has seen in that court.
  claim every id: MaleId { has_seen_his_loot(@males[id], @grounds.society) }
  // Outside the males' turns, nothing changes what any of them knows, likes or owns.
  claim every method except [step, skip, take_turn] {
    are_males_left_alone((old @grounds).society, @grounds.society)
  }
  claim every method { keeps_its_still_lifes(old @courtship, @courtship) }
  claim every method except [skip] { loses_no_dance(old self, self) }
  // The trophy is yesterday's centerpiece, and stays the same until the day ends.
  claim @grounds.trophy == Trophy.of(@courtship)
  claim every method {
    @courtship.day != old @courtship.day or @grounds.trophy == old @grounds.trophy
  }
  // Only a step's last part adds a dance or ends a day.
  claim every method except [step, skip, step_females] { identical(@courtship, old @courtship) }

pub fn Forest.new(seed: Int, start: F64 = 0.0) -> Forest {
  var grounds = Grounds.new(seed)
  grounds.pass_time(start)
  founding.furnish_courts(edit grounds)
  var males = List<Male>()
  for id in 0..male_count {
    invariant males.size == id
    invariant every k in 0..id {
      males[k].id == k and grounds.society.is_guarded[k] == is_inside_ring(males[k].body.at, k)
    }

    males.push(Male.new(id, edit grounds))
    grounds.set_guarded(id, males[id].is_home())
  }

  females = List.filled_by(female_count, id => Female.new(id))
  courtship = Courtship.new(day_at(grounds.now))
  Forest { grounds, males, females, fashion: Fashion.new(), courtship, passers_by: PassersBy.new() }
}

// The forest that the viewer finds has been going since yesterday, so its trinkets have stories.
// The page waits for this, so it starts late in that day.
pub fn Forest.settled() -> Forest {
  var forest = Forest.new(1, start: F64(day_seconds - 70))
  forest.skip(95)
  forest
}

// Whether the day is the clock's, and one that has ended was judged by the dances that it had. Each
// new dance is of a female who was watching that male, who's dancing, in his court as it lies now.
spec fn is_fair_courtship(before: Forest, after: Forest) -> Bool {
  (was, now) = (before.courtship, after.courtship)
  earlier = if now.day == was.day { was.dances.size } else { 0 }
  now.day == max(was.day, day_at(after.grounds.now))
    and (now.day != was.day or differs_only_in_dances(was, now))
    and (now.day != was.day + 1
      or (have_chosen_fairly(was, now.choices) and is_fairly_won(was, now)))
    and now.dances.starts_with(was.dances[..earlier])
    and every dance in now.dances[earlier..] {
      before.females[dance.female].mood == :watching
        and before.females[dance.female].court == dance.male
        and after.males[dance.male].errand is :dance
        and is_true_likeness(dance.layout, dance.male, after.grounds)
    }
}

spec fn Forest.is_dancing_for(self, id: FemaleId) -> Bool {
  @females[id].mood == :watching and @males[@females[id].court].errand is :dance
}

// Whether each female who was watching a male dance either still is, or has had that visit counted.
// So no step, and no run of them between two frames, has a gap in which the dance is lost to her.
spec fn loses_no_dance(before: Forest, after: Forest) -> Bool {
  every id: FemaleId {
    (host, her) = (before.females[id].court, after.females[id])
    if before.is_dancing_for(id) {
      after.males[host].errand is :dance and her.keeps_visit_to(host, after.courtship)
    }
  }
}

pub fn Forest.step(edit self, seconds: F32) {
  claim is_fair_courtship(old self, self)

  // A male who stays at home loses nothing from his court.
  claim every id: TrinketId {
    if old @grounds.place_of(id) is :court(owner)
        and is_inside_ring((old @males)[owner].body.at, owner)
        and is_inside_ring(@males[owner].body.at, owner) {
      @grounds.society.ledger.owner_of(id) == :male(owner)
    }
  }

  claim never uses Society.make except [PassersBy.step, Forest.step_floods, Forest.take_turn]

  @grounds.pass_time(seconds)
  @passers_by.step(edit @grounds, seconds)
  @step_floods(seconds)
  for id in 0..male_count {
    invariant every later in id..male_count {
      identical(@males[later].body.at, (old @males)[later].body.at)
    }

    invariant every kept: TrinketId {
      if old @grounds.place_of(kept) is :court(owner)
          and is_inside_ring((old @males)[owner].body.at, owner)
          and is_inside_ring(@males[owner].body.at, owner) {
        @grounds.place_of(kept) == :court(owner)
          or (owner < id and @grounds.place_of(kept) == :beak(owner))
      }
    }

    @take_turn(id, seconds)
  }

  @step_females(seconds)
  @fashion.step(@grounds.society, @grounds.now)
}

fn Forest.step_floods(edit self, seconds: F32) {
  for edit flood in @floods {
    invariant are_males_left_alone((old @grounds).society, @grounds.society)

    flood.step(edit @grounds, seconds)
  }

  @floods.retain(flood => not flood.is_over())
}

fn Forest.take_turn(edit self, id: MaleId, seconds: F32) {
  spec before = old @grounds

  claim every other: MaleId {
    other == id or identical(@males[other].body.at, (old @males)[other].body.at)
  }

  claim is_fair_turn(before, id, @males[id].body.at, @grounds)

  // He takes from a neighbor's court only what he had seen there, while its owner is away.
  claim every loot: TrinketId {
    if before.place_of(loot) is :court(court)
        and court != id
        and @grounds.place_of(loot) != :court(court) {
      before.society.has_seen(id, loot, court) and not is_inside_ring(@males[court].body.at, court)
    }
  }

  @males[id].step(edit @grounds, seconds, has_audience: @has_audience(id))
  @catch_trespasser(id)
}

fn Forest.has_audience(self, id: MaleId) -> Bool {
  @males[id].errand is :dance and @females.any(her => her.mood == :watching and her.court == id)
}

fn Forest.catch_trespasser(edit self, id: MaleId) {
  court = @males[id].trespass() else return
  @males[court].scold(copy @males[id].body.at, edit @grounds)
}

// The day ends first, since a visit that ends in this step belongs to the new one.
fn Forest.step_females(edit self, seconds: F32) {
  claim is_fair_courtship(old self, self)

  @courtship.turn_to(day_at(@grounds.now))
  @grounds.set_trophy(Trophy.of(@courtship))
  spec today = @courtship
  for k, edit female in @females {
    invariant every id: FemaleId {
      host = (old @females)[id].court
      if (old self).is_dancing_for(id) {
        @males[host].errand is :dance and (id >= k or @females[id].keeps_visit_to(host, @courtship))
      }
    }

    invariant every id: MaleId { has_seen_his_loot(@males[id], (old @grounds).society) }
    invariant differs_only_in_dances(today, @courtship)
      and @courtship.dances.starts_with(today.dances)
    invariant every dance in @courtship.dances[today.dances.size..] {
      (old @females)[dance.female].mood == :watching
        and (old @females)[dance.female].court == dance.male
        and @males[dance.male].errand is :dance
        and is_true_likeness(dance.layout, dance.male, old @grounds)
    }

    female.step(edit @males[female.court], edit @grounds, edit @courtship, seconds)
  }
}

// Passes time in long steps, which is quicker, and would only look jerky if anyone were watching.
pub fn Forest.skip(edit self, seconds: Int) {
  for _ in 0..seconds * 4 { @step(0.25) }
}

// The patter brings nearby males to look.
pub fn Forest.scatter(edit self, choice: Choice, at: Vec2, count: Int) {
  if not sowing.throw(edit @grounds, choice, at, count) { return }
  for edit male in @males { male.hear_patter(at, edit @grounds) }
}

pub fn Forest.flood(edit self, choice: Choice) { @floods.push(Flood.of(choice)) }

pub fn Forest.sweep(edit self, color: Color) {
  @floods.retain(flood => flood.choice.color != color)
  sowing.sweep(edit @grounds, color)
}
