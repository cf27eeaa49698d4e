// The viewer's tin: what to scatter, and the buttons that flood the forest with it or sweep it up.
import ../life/sowing { Choice }
import ../rules/trinkets { Color, Kind }
import ./session

pub var choice = Choice { color: :blue, kind: none }

pub fn flood_with(color: Color) {
  @choice = Choice { color, kind: none }
  session.ask(:flood(@choice))
}

pub view Tray() {
  <section class="tray panel" aria-label="Your tin">
    <div class="swatches" role="group" aria-label="Color">
      for color in Color.all {
        <button
          class="swatch plain"
          style.color={color.css}
          aria-label={color.label}
          data-tip={color.label}
          aria-pressed={@choice.color == color}
          on.click={@choice.color = color}
        ></button>
      }
    </div>
    <div class="segmented" role="group" aria-label="Kind">
      <button class="small" aria-pressed={@choice.kind is none} on.click={@choice.kind = none}>
        "Mixed"
      </button>
      for kind in Kind.all {
        <button class="small" aria-pressed={@choice.kind == kind} on.click={@choice.kind = kind}>
          {kind.plural}
        </button>
      }
    </div>
    <div class="deeds">
      <button class="small" disabled={session.stock == 0} on.click={session.ask(:flood(@choice))}>
        "Flood with {@choice.color.name}"
      </button>
      <button class="small" on.click={session.ask(:sweep(@choice.color))}>
        "Sweep up {@choice.color.name}"
      </button>
    </div>
    <small class="stock">"{session.stock.with_commas()} left in your tin"</small>
  </section>
}
