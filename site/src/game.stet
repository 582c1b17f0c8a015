// One visit to the stall: the world, who has the stick, and the clock that drives them.
import ./rules/machine { steps_per_second }
import ./vendor { Vendor }
import ./world { Hand, Order, World }

pub type Command = order(Order) | move_hand(Hand) | take_stick | call_vendor | start_afresh

// `vendor` is none while the visitor has the stick. `steps_due` carries part of a step from one
// frame to the next. `hand` is the visitor's, and `grips` has its presses and releases that no step
// has seen yet, since several may come between two steps.
pub type Game {
  pub world: World,
  pub readonly vendor: Vendor?,
  seed: Int,
  steps_due: F64 = 0.25,
  hand: Hand? = none,
  grips: Deque<Hand> = Deque(),
}

// The vendor has already been at work for this many seconds when the page opens.
const head_start = 11

pub fn Game.new(seed: Int) -> Game {
  var game = Game { world: World.new(seed), vendor: Vendor.new(seed), seed }
  for _ in 0..head_start * steps_per_second { game.step() }
  game
}

pub fn Game.obey(edit self, command: Command) {
  claim @world.heats_on_from(old @world)

  // The visitor keeps a cloud of 0.4 g or more until they serve it.
  spec holds_cloud = old @vendor is none and old @world.sugar.cloud.milligrams >= 400
  claim if holds_cloud and command is not :order(:serve) {
    @vendor is none and identical(@world.sugar.cloud, old @world.sugar.cloud)
  }

  match command {
    :order(order) => {
      // Anyone may pour while the vendor works, but to handle the cloud is to take it from him.
      if order is not :pour(_) { @take_stick() }
      @world.obey(order)
    }
    :move_hand(hand) => @move_hand(hand)
    :take_stick => @take_stick()
    :call_vendor => @vendor = Vendor.new(@seed + @world.stand.count)
    :start_afresh => (@world, @vendor) = (@world.afresh(@seed), none)
  }
}

fn Game.take_stick(edit self) {
  if @vendor.take() is not none { @world.change_hands() }
}

pub fn Game.move_hand(edit self, hand: Hand) {
  if hand.is_pressed != (@hand?.is_pressed else false) { @grips.push_back(hand) }
  @hand = hand
}

// Steps are all the same length. A hidden tab gets no frames, so the gap is limited.
pub fn Game.advance(edit self, seconds: F64) {
  @steps_due = min(@steps_due + seconds * steps_per_second, 6.25)
  while @steps_due >= 1.0 {
    @step()
    @steps_due -= 1.0
  }
}

fn Game.step(edit self) {
  next = @grips.pop_front() else @hand else @world.hand
  if edit @vendor is some(vendor) { vendor.act(edit @world) } else { @world.hand = next }
  @world.step()
}
