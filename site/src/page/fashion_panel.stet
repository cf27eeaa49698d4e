// Which colors are in fashion, as a chart of the last five minutes, and who won yesterday.
import ../life/fashion { Poll, polls_kept }
import ../rules/places { male_count }
import ../rules/trinkets { Color }
import ./attention
import ./name { MaleName }
import ./session
import ./tray

pub view FashionPanel() {
  <section class="fashion panel" aria-label="Fashion">
    if session.fashion.polls.last() is some(poll) {
      leader = poll.leader()
      <h2>
        "Day {session.fashion.day}: "
        <span style.color={leader.css}>{leader.name}</span>
        " is prized"
      </h2>
      <svg
        viewBox="0 0 {polls_kept - 1} {male_count}"
        preserveAspectRatio="none"
        role="img"
        aria-label="How many males have prized each color"
      >
        for color in Color.all {
          <polygon points={band(session.fashion.polls, color)} fill={color.css}/>
        }
      </svg>
      <p class="hint">"{poll.votes[Int(leader)]} of {male_count} males like it best."</p>
    }
    <div class="winner">
      <p>
        if session.winner is some(male) {
          "Yesterday's winner: "
          <MaleName id={male}/>
        } else {
          "Nobody won yesterday."
        }
      </p>
      <button class="small" aria-haspopup="dialog" on.click={attention.open_gallery()}>
        "Gallery"
      </button>
    </div>
    <div class="offers">
      if session.fashion.yesterdays_prize is some(prize) {
        <button class="small" on.click={tray.flood_with(prize)}>
          "Flood with yesterday's {prize.name}"
        </button>
      }
      <button class="small" on.click={session.ask(:show_most_stolen)}>
        "Find the most stolen thing"
      </button>
      if session.trophy is some(id) {
        <button class="small" on.click={attention.go_to(:trinket(id))}>"Find the trophy"</button>
      }
    </div>
  </section>
}

// The outline of one color's share of the chart, along its top and back along its bottom.
fn band(polls: [Poll], color: Color) -> Text {
  var top = List<Text>(), bottom = List<Text>()
  for k, poll in polls {
    x = k * (polls_kept - 1) / max(polls.size - 1, 1)
    floor = male_count - poll.votes[..Int(color)].sum()
    top.push("{x},{floor - poll.votes[Int(color)]}")
    bottom.push("{x},{floor}")
  }

  (top + bottom.reversed()).join(" ")
}

expect band(
  [Poll { votes: [200, 30, 10, 0, 0, 0, 0, 0] }, Poll { votes: [90, 150, 0, 0, 0, 0, 0, 0] }],
  :violet,
) == "0,10 99,0 99,150 0,40"
