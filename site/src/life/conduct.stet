// What a male may do in one turn, going by where the birds' bodies are. Only claims use these. They
// give their own distances, so that a slip in the code's can't change them too.
import shading { Vec2 }
import ../rules/places { BirdId }
import ./land

pub spec fn is_inside_ring(at: Vec2, court: BirdId) -> Bool {
  (at - land.courts[court]).length() <= 4
}
