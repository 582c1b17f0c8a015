// The finished clouds, which stand along the back of the counter if no customer buys them.
import ./book { Book }
import ./cloud { Cloud }
import ./stick { Stick }

pub const places = 6

// How many steps it takes to carry a cloud to the stand, or away from it.
pub const carrying_steps = 70

// On the stand, `number` counts the clouds that came before it. `from` is where it was last held.
// One that was served open has a `book`, which swings shut on the way. `age` and `cleared_for` are
// in steps.
pub data Treat {
  number: Size,
  cloud: Cloud,
  from: Stick,
  book: Book?,
  age: Int = 0,
  cleared_for: Int = 0,
}

// The treats are oldest first.
pub type Stand { pub readonly treats: List<Treat> = [], pub readonly count: Size = 0 }

pub fn Stand.new() -> Stand { Stand {} }

pub fn Stand.add(edit self, take cloud: Cloud, from: Stick, book: Book?) {
  @treats.push(Treat { number: @count, cloud, from, book })
  @count += 1
}

// A treat is cleared away when a newer one needs its place.
pub fn Stand.step(edit self) {
  for edit treat in @treats {
    treat.step()
    if treat.number + places < @count { treat.cleared_for += 1 }
  }

  @treats.retain(treat => treat.cleared_for < carrying_steps)
}

pub fn Treat.step(edit self) { (@age, @book) = (@age + 1, @book?.narrower()) }

pub fn Treat.is_still(self) -> Bool { @age >= carrying_steps and @cleared_for == 0 }
