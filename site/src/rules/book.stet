// A cloud that's opened like a book. That only changes where its piles are seen, and moves no
// sugar.
import math { pi, tau }
import shading { smoothstep, vec2 }
import ./cloud { Cloud, PileId, columns }
import ./stick { Stick }

// How many steps the halves take to swing open, or shut.
const swing_steps = 45
type Swing = Int where 0 <= it <= swing_steps

type Column = Int where 0 <= it < columns

// The front half begins at the column `seam`, and swings out to `spread` centimeters right of the
// stick. `swing` is 0 while it's shut.
pub data Book { seam: Column, spread: F32, swing: Swing = 0 }

// The seam lies along the outline, and the halves come to rest clear of each other.
pub fn Book.new(cloud: Cloud, stick: Stick) -> Book {
  seam = (columns - stick.turn / tau * columns).round().to_int_clamped(0, columns) % columns
  tallest = cloud.piles.map(pile => pile.height).max() else panic("a cloud has no piles")
  Book { seam, spread: F32(tallest) / 50 + 5 }
}

pub fn Book.wider(self) -> Book { Book { ..self, swing: min(@swing + 1, swing_steps) } }

// This is none once the halves have met.
pub fn Book.narrower(self) -> Book? { Book { ..self, swing: try Swing.of(@swing - 1) } }

// Some columns of a cloud, or all of them, which lie as they would on `stick`.
pub data Part { stick: Stick, first_column: Column = 0, column_count: Int = columns }

pub fn Part.has(self, pile: PileId) -> Bool {
  (pile - @first_column).floor_mod(columns) < @column_count
}

// The part that's on the stick comes first. If the cloud is open, the front half follows.
pub fn parts_of(stick: Stick, opened: Book?) -> List<Part> {
  // No sugar is left out of the picture, or shown twice.
  claim every pile: PileId { result.count(part => part.has(pile)) == 1 }

  book = opened else return [Part { stick }]
  (half, share) = (columns / 2, smoothstep(0, swing_steps, F32(book.swing)))
  swung = Stick {
    ..stick,
    at: stick.at + vec2(book.spread * share, 0),
    turn: stick.turn - pi * share,
  }

  [
    Part { stick, first_column: (book.seam + half) % columns, column_count: half },
    Part { stick: swung, first_column: book.seam, column_count: half },
  ]
}
