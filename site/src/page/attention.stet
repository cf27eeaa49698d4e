// What the viewer has picked out to watch.
import ../life/forest { Forest }
import ../life/portrait { Portrait }
import ../life/profile { Profile }
import ../life/story { Story }
import ./marks
import ./touching { Subject }
import ./viewpoint

pub var subject: Subject? = none
pub var story: Story? = none
pub var portrait: Portrait? = none
pub var profile: Profile? = none

// Whether the card takes the focus. A touch on the forest leaves the focus there.
pub var takes_focus = false

pub var is_in_gallery = false

pub fn open_gallery() { @is_in_gallery = true }

pub fn close_gallery() { @is_in_gallery = false }

pub fn watch(subject: Subject) {
  look_away()
  @subject = subject
  viewpoint.start_tracking()
}

// This is for a button that may go when the card comes, and take the focus with it.
pub fn go_to(subject: Subject) {
  close_gallery()
  watch(subject)
  @takes_focus = true
}

pub fn look_away() {
  (@subject, @story, @portrait, @profile) = (none, none, none, none)
  @takes_focus = false
}

// This is called on each frame, so a story goes on while it's being read.
pub fn refresh(forest: Forest) {
  match @subject {
    none => {}
    some(:trinket(id)) => {
      at = touching.position_of(id, forest)
      told = Story.of(id, at, forest.grounds)
      viewpoint.track(marks.of_story(at, forest.grounds.trophy?.trinket == id, told.stops()))
      @story = told
    }
    some(:male(id)) => {
      viewpoint.track_court(id, forest.males[id].body.at)
      @portrait = Portrait.of(forest.males[id], forest.grounds, forest.courtship)
    }
    some(:female(id)) => {
      viewpoint.track(marks.of_bird(forest.females[id].body))
      @profile = Profile.of(forest.females[id], forest.courtship)
    }
  }
}
