// Furnishes the courts before the forest's first day, so that nobody has to watch them fill.
import ../rules/places { MaleId, male_count }
import ../rules/trinkets { Color }
import ./designs { full_court }
import ./grounds { Grounds }
import ./land

// Only about one court in four starts with anything blue.
const chance_of_blue = 0.27

pub fn furnish_courts(edit grounds: Grounds) {
  for male in 0..male_count {
    at = land.courts[male]
    for slot, color in first_colors(edit grounds) {
      id = grounds.scatter(color, none, at, at, false) else panic("the tin is empty")
      grounds.make_in_place(id, :pick_up(male))
      grounds.display(male, at, slot)
    }
  }
}

// A court starts with three bands of color, and perhaps a few blue things in the middle.
fn first_colors(edit grounds: Grounds) -> List<Color> {
  bands = grounds.rng.sample(Color.all.filter(color => color != :blue), 3)
  blue_count = if grounds.rng.chance(chance_of_blue) { grounds.rng.between(1, 7) } else { 0 }
  List.filled_by(full_court, slot => {
    if slot < blue_count {
      :blue
    } else if slot < 7 {
      bands[0]
    } else if slot < 17 {
      bands[1]
    } else {
      bands[2]
    }
  })
}
