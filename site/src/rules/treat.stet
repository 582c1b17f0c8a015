// A cloud that has been served, and is carried to the stand or to its buyer.
import ./book { Book }
import ./cloud { Cloud }
import ./stick { Stick }

// How many steps it takes to carry a cloud somewhere.
pub const carrying_steps = 70

// `from` is where it was last held. One that was served open has a `book`, which swings shut on the
// way. `age` counts the steps since it was served.
pub data Treat { cloud: Cloud, from: Stick, book: Book?, age: Int = 0 }

pub fn Treat.step(edit self) { (@age, @book) = (@age + 1, @book?.narrower()) }

pub fn Treat.has_arrived(self) -> Bool { @age >= carrying_steps }
