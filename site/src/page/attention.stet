// What the viewer has picked out to watch.
import ../life/forest { Forest }
import ../life/story { Story }
import ../rules/trinkets { TrinketId }
import ./touching
import ./viewpoint

pub type Subject = trinket(TrinketId)

pub var subject: Subject? = none
pub var story: Story? = none

pub fn watch(subject: Subject) {
  @subject = subject
  viewpoint.start_tracking()
}

pub fn look_away() { (@subject, @story) = (none, none) }

// This is called on each frame, so a story goes on while it's being read.
pub fn refresh(forest: Forest) {
  if @subject is some(:trinket(id)) {
    told = Story.of(id, touching.position_of(id, forest), forest.grounds)
    viewpoint.track(told.stops())
    @story = told
  }
}
