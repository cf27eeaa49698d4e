// One female's taste, her choices, and how she came by her last score.
import ../life/female { Verdict }
import ../life/female_profile { FemaleProfile, shown_in, sum_of, words_for, working_for }
import ./card { Bars, Card }
import ./name { MaleName }

pub view FemaleCard(profile: FemaleProfile) {
  <Card title={profile.name} subtitle={profile.doing} named={profile.host}>
    <div class="scrolling" role="group" aria-label="Her taste and her scores" tabindex="0">
      <small>"What each color is worth to her"</small>
      <Bars heights={profile.bars}/>
      <p class="summary">
        if profile.leader is some((male, score)) {
          <MaleName id={male}/>
          " leads today, with {score.with_commas()}. "
        } else {
          "Nobody leads with her yet today. "
        }
        "Yesterday she chose "
        if profile.chosen is some(male) { <MaleName id={male}/> } else { "nobody" }
        "."
      </p>
      if profile.verdict is some(verdict) { <LastScore verdict={verdict}/> }
    </div>
  </Card>
}

view LastScore(verdict: Verdict) {
  <p class="verdict">
    "Her last score was "
    <b>{sum_of(verdict.score)}</b>
    ", for "
    <MaleName id={verdict.male}/>
    if verdict.has_counted { " as he danced." } else { ", who wasn't dancing." }
  </p>
  <ul class="earnings">
    for earning in shown_in(verdict.score) {
      <li>
        <i style.background-color={earning.color.css}></i>
        <span>{words_for(earning)}</span>
        <span>{working_for(earning)}</span>
      </li>
    }
  </ul>
  <small>"Each trinket earned her bar as it was then, doubled if its color lay together."</small>
}
