// The finished clouds, which stand along the back of the counter until they're sold.
import ./book { Book }
import ./cloud { Cloud }
import ./stick { Stick }

pub const places = 6

// How many steps it takes to carry a cloud to the stand, or away from it.
pub const carrying_steps = 70

// `number` counts the clouds that were served before it, and `from` is where it was last held.
// One that was served open has a `book`, which swings shut on the way. `age` and `sold_for` are in
// steps.
pub data Treat {
  number: Size,
  cloud: Cloud,
  from: Stick,
  book: Book?,
  age: Int = 0,
  sold_for: Int = 0,
}

// The treats are oldest first.
pub type Stand { pub readonly treats: List<Treat> = [], pub readonly count: Size = 0 }

pub fn Stand.new() -> Stand { Stand {} }

pub fn Stand.add(edit self, take cloud: Cloud, from: Stick, book: Book?) {
  @treats.push(Treat { number: @count, cloud, from, book })
  @count += 1
}

// A treat is sold when a newer one needs its place.
pub fn Stand.step(edit self) {
  for edit treat in @treats {
    treat.age += 1
    treat.book = treat.book?.narrower()
    if treat.number + places < @count { treat.sold_for += 1 }
  }

  @treats.retain(treat => treat.sold_for < carrying_steps)
}

pub fn Treat.is_still(self) -> Bool { @age >= carrying_steps and @sold_for == 0 }
