// A trinket's story as a list, and as numbered pins in the forest.
import icons { Icon }
import ../life/story { Story }
import ../rules/trinkets { color_of }
import ./attention
import ./viewpoint

pub view Card(title: Str, subtitle: Str, children: view()) {
  <section class="card-of panel" aria-label={title}>
    <header>
      <hgroup><h2>{title}</h2><p class="hint" role="status">{subtitle}</p></hgroup>
      <button class="icon ghost small" aria-label="Close" on.click={attention.look_away()}>
        <Icon name={icons.x}/>
      </button>
    </header>
    children()
  </section>
}

pub view StoryCard(story: Story) {
  <Card title={story.title} subtitle={story.whereabouts}>
    <ol class="chapters" key={story.trinket} follow={story.chapters.size}>
      for chapter in story.chapters {
        <li class.theft={chapter.is_theft}>
          <b class="numeral" style.background-color={color_of(story.trinket).css}>
            {chapter.number}
          </b>
          <span>{chapter.words}</span>
          <small>{chapter.ago}</small>
        </li>
      }
    </ol>
  </Card>
}

pub view Pins(story: Story) {
  <div class="pins" aria-hidden="true">
    for chapter in story.chapters {
      stop = chapter.stop else continue
      at = viewpoint.camera.to_window(stop)
      <b
        class="numeral"
        style.left="{F64(at.x)}px"
        style.top="{F64(at.y - viewpoint.camera.scale * 0.3)}px"
        style.background-color={color_of(story.trinket).css}
      >
        {chapter.number}
      </b>
    }
  </div>
}
