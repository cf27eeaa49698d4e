// Everywhere that a trinket can be, and whose it is there.
import ./trinkets { Color, color_count }

pub const male_count = 240
pub const patch_count = 59 * 31

// A male and his court have the same number.
pub type MaleId = Int where 0 <= it < male_count

// The open ground is cut into patches, so that a bird needn't look through all of it.
pub type PatchId = Int where 0 <= it < patch_count

// The tin holds what people have, and has a compartment for each color.
pub type Place = tin(Color) | ground(PatchId) | beak(MaleId) | court(MaleId)

pub type Owner = people | nobody | male(MaleId)

pub fn Place.owner(self) -> Owner {
  match self {
    :tin(_) => :people
    :ground(_) => :nobody
    :beak(male) | :court(male) => :male(male)
  }
}

pub const place_count = color_count + patch_count + 2 * male_count

// Gives each place a number of its own, from 0 up to place_count.
pub fn Place.index(self) -> Size {
  match self {
    :tin(color) => Int(color)
    :ground(patch) => color_count + patch
    :beak(male) => color_count + patch_count + male
    :court(male) => color_count + patch_count + male_count + male
  }
}
