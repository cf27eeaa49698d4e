// The frame for whatever the viewer is watching.
import icons { Icon }
import ./attention

pub view Card(title: Str, subtitle: Str, children: view()) {
  <section class="card-of panel" aria-label={title}>
    <header>
      <hgroup><h2>{title}</h2><p class="hint">{subtitle}</p></hgroup>
      <button class="icon ghost small" aria-label="Close" on.click={attention.look_away()}>
        <Icon name={icons.x}/>
      </button>
    </header>
    children()
  </section>
}
