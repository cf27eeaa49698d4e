// What the viewer has picked out to watch.
import ../life/forest { Forest }
import ../life/land
import ../life/portrait { Portrait }
import ../life/story { Story }
import ./touching { Subject }
import ./viewpoint

pub var subject: Subject? = none
pub var story: Story? = none
pub var portrait: Portrait? = none

pub fn watch(subject: Subject) {
  look_away()
  @subject = subject
  viewpoint.start_tracking()
}

pub fn look_away() { (@subject, @story, @portrait) = (none, none, none) }

// This is called on each frame, so a story goes on while it's being read.
pub fn refresh(forest: Forest) {
  match @subject {
    none => {}
    some(:trinket(id)) => {
      told = Story.of(id, touching.position_of(id, forest), forest.grounds)
      viewpoint.track(told.stops())
      @story = told
    }
    some(:male(id)) => {
      viewpoint.track([land.courts[id], forest.males[id].body.at])
      @portrait = Portrait.of(forest.males[id], forest.grounds)
    }
  }
}
