// The frame for whatever the viewer is watching.
import icons { Icon }
import ../rules/places { MaleId }
import ../rules/trinkets { Color }
import ./attention
import ./name { MaleName }

// The subtitle ends with the male who's `named`, if there is one.
pub view Card(title: Str, subtitle: Str, named: MaleId? = none, children: view()) {
  <section class="card-of panel" aria-label={title} tabindex="-1" autofocus={attention.takes_focus}>
    <header>
      <hgroup>
        <h2>{title}</h2>
        <p class="hint">
          {subtitle}
          if named is some(male) {
            " "
            <MaleName id={male}/>
          }
        </p>
      </hgroup>
      <button class="icon ghost small" aria-label="Close" on.click={attention.look_away()}>
        <Icon name={icons.x}/>
      </button>
    </header>
    children()
  </section>
}

// What each color is worth to a bird, as percentages.
pub view Bars(heights: List<Int>) {
  <div class="bars" aria-hidden="true">
    for color in Color.all {
      <div style.height="{heights[Int(color)]}%" style.background-color={color.css}></div>
    }
  </div>
}
