// A trinket's story as a list, and as numbered pins in the forest.
import ../life/story { Story }
import ../rules/trinkets { color_of }
import ./card { Card }
import ./viewpoint

pub view StoryCard(story: Story) {
  <Card title={story.title} subtitle={story.whereabouts}>
    if story.fame is some(fame) { <p class="fame">{fame}</p> }
    <ol class="chapters" key={story.trinket} follow={story.chapters.size}>
      for chapter in story.chapters {
        <li class.theft={chapter.is_theft}>
          <b class="numeral" style.background-color={color_of(story.trinket).css}>
            {chapter.number}
          </b>
          <span>{chapter.words}</span>
          <small>{chapter.ago}</small>
        </li>
      }
    </ol>
  </Card>
}

pub view Pins(story: Story) {
  <div class="pins" aria-hidden="true">
    for chapter in story.chapters {
      stop = chapter.stop else continue
      at = viewpoint.camera.to_window(stop)
      <b
        class="numeral"
        style.left="{F64(at.x)}px"
        style.top="{F64(at.y - viewpoint.camera.scale * 0.3)}px"
        style.background-color={color_of(story.trinket).css}
      >
        {chapter.number}
      </b>
    }
  </div>
}
