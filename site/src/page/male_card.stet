// One male's taste, and how he spends his time.
import ../life/male { Pursuit }
import ../life/male_profile { MaleProfile }
import ./card { Bars, Card }

pub view MaleCard(profile: MaleProfile) {
  <Card title={profile.name} subtitle={profile.doing} named={profile.spying_on}>
    <small>"What each color is worth to him"</small>
    <Bars heights={profile.bars}/>
    <p class="summary">
      "He prizes {profile.favorite.name}, and has won {profile.admirers.with_noun("admirer", "admirers")}. "
      "He has been chosen {profile.times_chosen.with_noun("time", "times")}, and has won {profile.days_won.with_noun("day", "days")}. "
      if profile.is_guarding { "His court is guarded." } else { "His court lies open to thieves." }
    </p>
    <dl class="pursuits">
      for pursuit in Pursuit.all {
        <div><dt>{pursuit.name}</dt><dd>"{profile.time_shares[Int(pursuit)]}%"</dd></div>
      }
    </dl>
  </Card>
}
