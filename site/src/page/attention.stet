// What the viewer has picked out to watch.
import ../life/details { Details }
import ../life/female_profile { FemaleProfile }
import ../life/forest { Forest }
import ../life/male_profile { MaleProfile }
import ../life/story { Story }
import ./marks
import ./touching { Subject }
import ./viewpoint

pub var subject: Subject? = none

// What the subject's card shows. Only a frame can read the forest, so it comes with the next one.
pub var details: Details? = none

// Whether the card takes the focus. A touch on the forest leaves the focus there.
pub var takes_focus = false

pub var is_in_gallery = false

pub fn open_gallery() { @is_in_gallery = true }

pub fn close_gallery() { @is_in_gallery = false }

pub fn watch(subject: Subject) {
  look_away()
  @subject = subject
  viewpoint.start_tracking()
}

// This is for a button that may go when the card comes, and take the focus with it.
pub fn go_to(subject: Subject) {
  close_gallery()
  watch(subject)
  @takes_focus = true
}

pub fn look_away() { (@subject, @details, @takes_focus) = (none, none, false) }

// This is called on each frame, so a story goes on while it's being read.
pub fn refresh(forest: Forest) {
  match @subject {
    none => {}
    some(:trinket(id)) => {
      at = touching.position_of(id, forest)
      story = Story.of(id, at, forest.grounds)
      viewpoint.track_marks(marks.of_story(at, forest.grounds.trophy?.trinket == id, story.stops()))
      @details = :story(story)
    }
    some(:male(id)) => {
      viewpoint.track_court(id, forest.males[id].body.at)
      @details = :male(MaleProfile.of(forest.males[id], forest.grounds, forest.courtship))
    }
    some(:female(id)) => {
      viewpoint.track_marks(marks.of_bird(forest.females[id].body))
      @details = :female(FemaleProfile.of(forest.females[id], forest.courtship))
    }
  }
}
