// A record of which colors the males have prized.
import ../rules/places { male_count }
import ../rules/society { Society }
import ../rules/trinkets { Color, color_count }
import ./calendar { day_at }

const poll_seconds = 3
pub const polls_kept = 100

// For each color, how many males have it as their favorite.
pub data Poll { votes: [Int; color_count] }

pub fn Poll.leader(self) -> Color {
  Color.all.max_by(color => @votes[Int(color)]) else panic("there are no colors")
}

// `polls` runs from oldest to newest. `today` adds up those of the day so far.
pub type Fashion {
  pub readonly polls: List<Poll> = [],
  pub readonly yesterdays_prize: Color? = none,
  pub readonly day: Int = 1,
  today: Poll = Poll { votes: [0; color_count] },
  next_poll: F64 = 0.0,
}

pub fn Fashion.new() -> Fashion { Fashion {} }

pub fn Fashion.step(edit self, society: Society, now: F64) {
  if day_at(now) > @day {
    (@day, @yesterdays_prize) = (day_at(now), @today.leader())
    @today = Poll { votes: [0; color_count] }
  }

  if now < @next_poll { return }
  @next_poll = now + F64(poll_seconds)
  var poll = Poll { votes: [0; color_count] }
  for male in 0..male_count { poll.votes[Int(society.favorite(male))] += 1 }
  for k, count in poll.votes { @today.votes[k] += count }
  if @polls.size == polls_kept { _ = @polls.remove(0) }
  @polls.push(poll)
}
