// The fixed supply of trinkets. A trinket's number says what it is, so that can never change.

pub table Color | label: Str | hex: u32 | css: Literal {
  blue          | "Blue"     | 0x1f6fff | "#3d84ff"
  violet        | "Violet"   | 0x9b4de8 | "#a866f0"
  pink          | "Pink"     | 0xff86be | "#ff86be"
  red           | "Red"      | 0xe5282d | "#ee4046"
  orange        | "Orange"   | 0xff8a1c | "#ff8a1c"
  yellow        | "Yellow"   | 0xffdc2e | "#ffdc2e"
  green         | "Green"    | 0x22c98a | "#22c98a"
  white         | "White"    | 0xf5f3ea | "#f5f3ea"
}

pub table Kind | plural: Str | noun: Str {
  button       | "Buttons"   | "button"
  petal        | "Petals"    | "petal"
  glass        | "Glass"     | "piece of glass"
}

pub const color_count = 8
pub const supply_of_each_color = 2400
pub const supply = color_count * supply_of_each_color

pub type TrinketId = Int where 0 <= it < supply

pub fn color_of(id: TrinketId) -> Color { Color.all[id % color_count] }

pub fn kind_of(id: TrinketId) -> Kind { Kind.all[id / color_count % Kind.all.size] }

expect Color.all.size == color_count
