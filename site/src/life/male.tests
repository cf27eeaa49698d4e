import ../rules/trinkets { TrinketId }
import ./grounds { counted_by }

// What a male saw in one step, given how he was and which loose trinkets he knew before it. It's
// none if he both looked and glanced, since his taste between those two sights can't be read.
pub fn lone_sight(
  was: Male,
  knew: [TrinketId],
  seconds: F32,
  grounds: Grounds,
) -> List<TrinketId>? {
  var body = was.body
  body.step(seconds)
  has_looked = body.is_done() and was.errand is :spy(_, _) | :scout(_, _) | :fetch(_)
  if has_looked and was.until_glance <= seconds { return none }
  if has_looked and was.errand is :spy(court, _) {
    return grounds.society.minds[was.id].sightings.get(court)?.keys()
  }

  counted_by(grounds, was.id).filter(id => not knew.has(id))
}
