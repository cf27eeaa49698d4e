// What there is to know about the one thing that the viewer is watching.
import ./female_profile { FemaleProfile }
import ./male_profile { MaleProfile }
import ./story { Story }

pub type Details = story(Story) | male(MaleProfile) | female(FemaleProfile)
