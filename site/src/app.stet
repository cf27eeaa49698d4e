// The page: the forest fills the window, and a few panels lie over it.
import icons { Icon }
import extra/zoomable/buttons
import widgets/tooltips
import ./life/courtship { Courtship }
import ./life/female { Female }
import ./life/forest { Forest }
import ./life/grounds { Grounds }
import ./life/male { Male }
import ./page/attention
import ./page/crown { Crown }
import ./page/fashion_panel { FashionPanel }
import ./page/female_card { FemaleCard }
import ./page/gallery { Gallery }
import ./page/male_card { MaleCard }
import ./page/pins { Pins }
import ./page/session { Pace }
import ./page/stage { Stage }
import ./page/story_card { StoryCard }
import ./page/tray { Tray }
import ./page/viewpoint
import ./rules/orders { order_of }
import ./rules/society { Society }
import ./rules/taste { Taste }

// Every sight in the forest comes by way of one of these, and each claims what it may be.
claim never uses Taste.see except [Male.act, Male.glance_if_due, Female.judge]

// A male's order settles his favorite and nothing else, so it has no part in any color's worth.
claim never uses order_of except [Society.favorite]

// A visit is counted only as a female leaves off, and a day is ended only by the forest's clock.
claim never uses Courtship.record except [Female.step]
claim never uses Courtship.turn_to except [Forest.step_females]
claim never uses Grounds.set_trophy except [Forest.step_females]

view Page() {
  <main class="dark" on.keydown.escape={attention.look_away()}>
    <Stage/>
    if session.winner is some(winner) { <Crown winner={winner}/> }
    if attention.details is some(:story(story)) { <Pins story={story}/> }
    <div class="column">
      <Masthead/>
      match attention.details {
        some(:story(story)) => <StoryCard story={story}/>
        some(:male(profile)) => <MaleCard profile={profile}/>
        some(:female(profile)) => <FemaleCard profile={profile}/>
        none => {}
      }
      <FashionPanel/>
    </div>
    <Tray/>
    if attention.is_in_gallery { <Gallery/> }
    <tooltips.Tooltips/>
    <div class="corner">
      <Paces/>
      <div class="zooming">
        <buttons.Buttons
          can_zoom_in={viewpoint.camera.can_zoom_in()}
          can_zoom_out={not viewpoint.shows_all}
          on.zoom={viewpoint.zoom(value)}
        />
      </div>
    </div>
  </main>
}

view Masthead() {
  <header class="masthead panel">
    <h1>"Borrowed " <em>"Blue"</em> " Things"</h1>
    if session.has_gpu == false {
      <p role="alert">"This page needs a browser that has WebGPU."</p>
    }
    if attention.subject is none {
      <p class="premise">
        "Each bowerbird prizes the color he has seen least, and will steal it from a neighbor who's out."
      </p>
      <p class="hint">
        "Touch a trinket to see where it has been, or a bird to meet him or her. Touch the ground to scatter more, or hold to pour. Drag to wander."
      </p>
    }
  </header>
}

view Paces() {
  <div class="segmented" role="group" aria-label="Pace">
    for pace in Pace.all {
      <button
        class="icon"
        aria-label={pace.label}
        data-tip={pace.label}
        aria-pressed={session.pace == pace}
        on.click={session.set_pace(pace)}
      >
        <Icon
          name={match pace {
            :paused => icons.pause
            :normal => icons.play
            :fast => icons.fast_forward
          }}
        />
      </button>
    }
  </div>
}
