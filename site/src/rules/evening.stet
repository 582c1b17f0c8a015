// An evening's customers: who is at the counter, how long they've waited, and what they've paid.
import random { Rng }
import ./cloud { Cloud }
import ./order { Order, customers, first_orders, later_orders }
import ./score { Score, is_in_colors, judge, top_price }

// A customer takes this many steps to walk up. After a sale, they first let the buyer move off.
pub const walking_steps = 90
const handover_steps = 75

pub const top_till = customers * top_price

// `number` counts the evenings before this one, and `payments` has what each buyer paid. The next
// customer is `steps_away` from the counter, and then `waited` is their clock. `since_refusal` is
// in steps too. `best` is the greatest till of any evening that has closed.
pub type Evening {
  pub readonly number: Size = 0,
  pub readonly orders: List<Order> = first_orders,
  pub readonly payments: List<Int> = [],
  pub readonly steps_away: Size = walking_steps,
  pub readonly waited: Size = 0,
  pub readonly since_refusal: Size? = none,
  pub readonly best: Int = 0,
  dice: Rng,
}
  claim @orders.size == 5 and @payments.size <= 5
  claim every coins in @payments { 1 <= coins <= 5 }
  claim if @payments.size == 5 { @best >= @payments.sum() }
  claim every method except [offer, begin_next, go_back_to_first] { @payments == old @payments }
  claim every method except [offer] { @best == old @best }

pub fn Evening.new(seed: Int) -> Evening { Evening { dice: random.new(seed) } }

pub fn Evening.till(self) -> Int { @payments.sum() }

pub fn Evening.is_closed(self) -> Bool { @payments.size == customers }

// The order that's showing, if one is.
pub fn Evening.order(self) -> Order? {
  if @is_closed() or @steps_away > 0 { none } else { @orders[@payments.size] }
}

// Counts the customers who came before the next one, on any evening.
pub fn Evening.customer(self) -> Size { @number * customers + @payments.size }

// What the customer at the counter would make of a cloud.
pub fn Evening.score_for(self, cloud: Cloud) -> Score? { judge(cloud, try @order(), @waited) }

// Returns the cloud's score if it's bought.
pub fn Evening.offer(edit self, cloud: Cloud) -> Score? {
  // Only the customer at the counter buys, and only in their own colors. They pay once, and go.
  claim (result is not none) == (old @order() is some(order) and is_in_colors(cloud, order.colors))
  claim if result is some(score) {
    result == old @score_for(cloud)
      and @payments == old @payments + [score.coins()]
      and @order() is none
  } else {
    @payments == old @payments and @order() == old @order() and @waited == old @waited
  }

  claim @best == if @is_closed() { max(old @best, @till()) } else { old @best }

  // Nobody pays for a bare stick, or for a cloud that lacks a color that they asked for.
  claim if @till() != old @till() {
    cloud.milligrams > 0
      and every flavor in @orders[old @payments.size].colors { cloud.amount(:color(flavor)) > 0 }
  }

  score = try @score_for(cloud)
  if not score.colors {
    @since_refusal = 0
    return none
  }

  @payments.push(score.coins())
  if @payments.size == customers { @best = max(@best, @payments.sum()) }
  (@steps_away, @waited, @since_refusal) = (handover_steps + walking_steps, 0, none)
  score
}

pub fn Evening.step(edit self, is_clock_running: Bool) {
  if is_clock_running and @order() is not none { @waited += 1 }
  if @steps_away > 0 { @steps_away -= 1 }
  if @since_refusal is some(steps) { @since_refusal = steps + 1 }
}

// This does nothing before closing time.
pub fn Evening.begin_next(edit self) {
  claim if old @is_closed() { @payments.is_empty() } else { identical(self, old self) }

  if not @is_closed() { return }
  orders = later_orders(edit @dice)

  // The last buyer may not have moved off yet.
  steps_away = max(@steps_away, walking_steps)
  self = Evening { number: @number + 1, orders, steps_away, best: @best, dice: @dice }
}

pub fn Evening.go_back_to_first(edit self) {
  claim @payments.is_empty() and @orders == first_orders

  self = Evening { best: @best, dice: @dice }
}
