// Each male's own order of the colors, which settles a tie for his favorite.
import random
import ./places { MaleId, male_count }
import ./trinkets { Color, color_count }

pub type Order = List<Color> where it.size == color_count and Color.all.all(color => it.has(color))

const orders = deal_orders()

pub fn order_of(male: MaleId) -> read Order { orders[male] }

// Eight males share a shuffle, and each renames its colors by flipping different bits of their
// numbers. So among those eight, each color comes first once, and comes before any other four
// times. The shuffles even out the other ties.
fn deal_orders() -> List<Order> {
  var rng = random.new(1), dealt = List<Order>()
  for _ in 0..male_count / color_count {
    shuffled = rng.sample(Color.all, color_count)
    for flips in 0..color_count {
      dealt.push(shuffled.map(color => Color.all[Int(color) ^ flips]))
    }
  }

  dealt
}
