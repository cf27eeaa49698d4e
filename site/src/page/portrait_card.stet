// One male's taste, and how he spends his time.
import ../life/male { Pursuit }
import ../life/portrait { Portrait }
import ./card { Bars, Card }

pub view PortraitCard(portrait: Portrait) {
  <Card title={portrait.name} subtitle={portrait.doing} named={portrait.spying_on}>
    <small>"What each color is worth to him"</small>
    <Bars heights={portrait.worths}/>
    <p class="summary">
      "He prizes {portrait.favorite.name}, and has won {portrait.admirers.with_noun("admirer", "admirers")}. "
      "He has been chosen {portrait.times_chosen.with_noun("time", "times")}, and has won {portrait.days_won.with_noun("day", "days")}. "
      if portrait.is_guarding { "His court is guarded." } else { "His court lies open to thieves." }
    </p>
    <dl class="pursuits">
      for pursuit in Pursuit.all {
        <div><dt>{pursuit.name}</dt><dd>"{portrait.day[Int(pursuit)]}%"</dd></div>
      }
    </dl>
  </Card>
}
