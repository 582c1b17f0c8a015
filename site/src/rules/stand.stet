// The finished clouds, which stand along the back of the counter if no customer buys them.
import ./treat { Treat, carrying_steps }

pub const places = 6

// A treat on the stand. `number` counts those that came before it, and `cleared_for` counts the
// steps for which it has been on its way out.
pub data Exhibit { treat: Treat, number: Size, cleared_for: Int = 0 }

pub fn Exhibit.is_still(self) -> Bool { @treat.has_arrived() and @cleared_for == 0 }

// The exhibits are oldest first.
pub type Stand { pub readonly exhibits: List<Exhibit> = [], pub readonly count: Size = 0 }

pub fn Stand.new() -> Stand { Stand {} }

pub fn Stand.add(edit self, take treat: Treat) {
  @exhibits.push(Exhibit { treat, number: @count })
  @count += 1
}

// An exhibit is cleared away when a newer one needs its place.
pub fn Stand.step(edit self) {
  for edit exhibit in @exhibits {
    exhibit.treat.step()
    if exhibit.number + places < @count { exhibit.cleared_for += 1 }
  }

  @exhibits.retain(exhibit => exhibit.cleared_for < carrying_steps)
}
