// The colored sugars that the stall keeps. style.css has the same colors, for the buttons and card.

pub table Flavor | label: Str  | hex: u32 {
  cherry         | "Cherry"    | 0xff7fb5
  lemon          | "Lemon"     | 0xffe577
  mint           | "Mint"      | 0x86f0c0
  blueberry      | "Blueberry" | 0x78c4ff
  grape          | "Grape"     | 0xbd92ff
}
