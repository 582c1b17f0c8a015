// A customer who has paid, and is carrying their cloud off.
import ./machine { steps_per_second }
import ./score { Score }
import ./treat { Treat }

// By then they're out of sight, and their fireworks are over.
pub const leaving_steps = 5 * steps_per_second

// `customer` counts those who came before them. The treat's age is the time since they paid.
pub data Buyer { customer: Size, treat: Treat, score: Score }

pub fn step(edit buyers: List<Buyer>) {
  for edit buyer in buyers { buyer.treat.step() }
  buyers.retain(buyer => buyer.treat.age < leaving_steps)
}
