// What the males are called.
import ../rules/places { BirdId }

const given_names = """
  Jasper Otto Felix Basil Rufus Milo Cosmo Hugo Ivo Percy Linus Amos Caspar Dov Emil Finn Gus Hector
  Idris Jules Kit Leo Monty Ned Orson Pip Quill Remy Silas Tam Ulric Vito Wilf Xavi Yuri Zeb Arlo
  Bram Clem Ezra Fitz
  """.words()
  .list()
  .map(word => Text(word))

const family_names = """
  Fernside Mossbank Wattle Gully Ironbark Tallow Bracken Lillypilly Sassafras Quandong Myrtle Brook
  Hollow Cedar Banksia Tamarind Burrow Thicket Rosewood Laurel Dell Coachwood Sedge
  """.words()
  .list()
  .map(word => Text(word))

// The two lists' sizes are different primes, so no pair comes up twice.
pub fn name_of(bird: BirdId) -> Text {
  "{given_names[bird % given_names.size]} {family_names[bird % family_names.size]}"
}

expect Set.of(List.filled_by(240, bird => name_of(bird))).size == 240
