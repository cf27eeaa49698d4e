// What the birds are called.
import ../rules/places { MaleId }
import ./courtship { FemaleId }

const given_names = """
  Jasper Otto Felix Basil Rufus Milo Cosmo Hugo Ivo Percy Linus Amos Caspar Dov Emil Finn Gus Hector
  Idris Jules Kit Leo Monty Ned Orson Pip Quill Remy Silas Tam Ulric Vito Wilf Xavi Yuri Zeb Arlo
  Bram Clem Ezra Fitz
  """.words()
  .list()
  .map(word => Text(word))

const female_names = """
  Ada Bea Cleo Dora Edie Flora Greta Hazel Iris June Kira Lotte Mabel Nell Olive Pearl Queenie Rosa
  Sybil Tess Una Vera Willa Xena Yara Zelda Alma Blanche Cora Delia Elsie Faye Gwen Hattie Ida Josie
  Kate Lena Maud Nina Opal Posy Ruth Stella Thea Ursula Viola Wren Yvette Zoe Agnes Bonnie Clara
  Daphne Esme Freya Gilda Hester Ines Juno
  """.words()
  .list()
  .map(word => Text(word))

const family_names = """
  Fernside Mossbank Wattle Gully Ironbark Tallow Bracken Lillypilly Sassafras Quandong Myrtle Brook
  Hollow Cedar Banksia Tamarind Burrow Thicket Rosewood Laurel Dell Coachwood Sedge
  """.words()
  .list()
  .map(word => Text(word))

// The two lists' sizes are different primes, so no pair comes up twice.
pub fn name_of_male(male: MaleId) -> Text {
  "{given_names[male % given_names.size]} {family_names[male % family_names.size]}"
}

pub fn name_of_female(female: FemaleId) -> Text {
  "{female_names[female]} {family_names[female * 7 % family_names.size]}"
}

expect Set.of(
  List.filled_by(240, k => name_of_male(k)) + List.filled_by(60, k => name_of_female(k))
).size == 300
