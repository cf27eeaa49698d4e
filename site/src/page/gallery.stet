// The latest still lifes, each with its caption.
import browser
import icons { Icon }
import widgets/dialog
import widgets/list_keys
import ../art/still_life { frame_of }
import ../life/courtship { Dance, StillLife }
import ../life/designs { full_court, slot_position }
import ../life/names { name_of_male }
import ../life/score { Placed }
import ../rules/trinkets { color_of, kind_of }
import ./attention
import ./name { FemaleName, MaleName }
import ./session
import ./viewpoint

pub view Gallery() {
  <dialog.Dialog class="gallery" aria-label="Gallery" on.close={attention.close_gallery()}>
    <header>
      <hgroup>
        <h2>"Courts of the day"</h2>
        <p>"Touch a trinket to see where it has got to. Arrow keys move within a picture."</p>
      </hgroup>
      <button
        class="icon ghost"
        aria-label="Close the gallery"
        on.click={attention.close_gallery()}
      >
        <Icon name={icons.x}/>
      </button>
    </header>
    <div class="wall" tabindex="-1">
      for k, still in session.gallery key still.day {
        <figure>
          <Picture day={still.day} visit={still.best}/>
          <Caption still={still} owned={session.still_owned[k]}/>
        </figure>
      }
      if session.gallery.is_empty() { <p>"Nobody has won a day yet."</p> }
    </div>
  </dialog.Dialog>
}

view Caption(still: StillLife, owned: Size) {
  <figcaption>
    <h3>"Day {still.day}: " <MaleName id={still.best.male}/></h3>
    <p>
      "Chosen by {still.votes.with_noun("female", "females")}. "
      <FemaleName id={still.best.female}/>
      " scored this court {still.best.score.with_commas()}. "
      "He now owns {owned} of its {still.best.layout.size.with_noun("trinket", "trinkets")}."
    </p>
  </figcaption>
}

// A clear button lies over each trinket. Tab stops at one of them, and the arrows reach the rest.
view Picture(day: Int, visit: Dance) {
  var screen: HTMLCanvasElement? = none
  var current: Size = 0
  live shown = visit.layout.sorted_by(placed => placed.slot)

  // It never changes, so it's painted again only for a new GPU or a new size.
  task paint {
    run while session.has_gpu == true and @screen is some(canvas)
    restart on viewpoint.window

    _ = await Window.next_frame()
    session.paint(canvas, visit)
  }

  fn press_key(event: KeyEvent) {
    move =
      list_keys.move_for(event.key, :row) else list_keys.move_for(event.key, :column) else return
    next = list_keys.item_after(move, @current, @shown.size, :wrap, _ => true) else return
    event.prevent_default()
    Window.focus("still-{day}-{next}")
  }

  <div
    class="picture"
    role="toolbar"
    aria-label="{name_of_male(visit.male)}'s court on day {day}"
    on.keydown={press_key(event)}
  >
    <canvas aria-hidden="true" on.mount={@screen = element}></canvas>
    frame = frame_of(visit.male)
    for k, placed in @shown key placed.trinket {
      at = (slot_position(visit.male, placed.slot) - frame.top_left) / frame.size * 100
      <button
        id="still-{day}-{k}"
        class="plain"
        aria-label={label_for(placed)}
        tabindex={if k == @current { 0 } else { -1 }}
        style.left="{F64(at.x)}%"
        style.top="{F64(at.y)}%"
        style.z-index={placed.trinket}
        on.focus={@current = k}
        on.click={attention.go_to(:trinket(placed.trinket))}
      ></button>
    }
  </div>
}

fn label_for(placed: Placed) -> Text {
  place: Text = match placed.slot {
    0 => "in the place of honor"
    slot if slot == full_court => "spare on the rim"
    slot => "in place {slot + 1}"
  }

  "{color_of(placed.trinket).label} {kind_of(placed.trinket).noun}, {place}"
}
