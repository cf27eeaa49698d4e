// The first male whose order has one color before another.
pub fn male_who_puts(color: Color, before: Color) -> MaleId {
  for male in 0..male_count {
    if order_of(male).first_where(one => one == color or one == before) == color { return male }
  }

  panic("no male has them in that order")
}
