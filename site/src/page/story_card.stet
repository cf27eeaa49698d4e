// A trinket's story as a list.
import ../life/story { Story }
import ../rules/trinkets { color_of }
import ./card { Card }

pub view StoryCard(story: Story) {
  <Card title={story.title} subtitle={story.whereabouts}>
    if story.fame is some(fame) { <p class="fame">{fame}</p> }
    <ol class="chapters" key={story.trinket} follow={story.chapters.size}>
      for chapter in story.chapters {
        <li class.theft={chapter.is_theft}>
          <b class="numeral" style.background-color={color_of(story.trinket).css}>
            {chapter.number}
          </b>
          <span>{chapter.words}</span>
          <small>{chapter.ago}</small>
        </li>
      }
    </ol>
  </Card>
}
