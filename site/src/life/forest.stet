// Everything that lives in the forest, or lies about in it.
import ./founding
import ./grounds { Grounds }

pub type Forest { pub grounds: Grounds }

pub fn Forest.new(seed: Int) -> Forest {
  var grounds = Grounds.new(seed)
  founding.furnish_courts(edit grounds)
  grounds.now += 1.0
  Forest { grounds }
}
