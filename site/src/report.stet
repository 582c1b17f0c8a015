// What the page says about the world: where the sugar is, how trade is going, and what to try next.
import ./game { Game }
import ./rules/cloud { Cloud, Density }
import ./rules/heat
import ./rules/machine { steps_per_second }
import ./rules/order { Order }
import ./rules/score { Score, time_allowed }
import ./rules/shape
import ./rules/sugar { Tally }
import ./world { World }

pub table Advice | text: Str {
  pour           | "The cup is empty. Pour in some sugar."
  melt           | "The head is too cold to melt sugar. Turn the heat up."
  stubs          | "Too cool: the threads are breaking into stubs."
  beads          | "Too hot: the sugar is flying out as beads of syrup."
  twirl          | "Hold the stick down among the threads to twirl it."
  slow_down      | "Gently! A hasty hand packs the cloud tight."
  carry_on       | "That's it. Drift round the bowl, and pour another color for a new layer."
  watch          | "The vendor is showing how it's done. Press in the bowl to take the stick."
  pinch          | "Pinch the cloud and pull to tear off a tuft."
  full           | "What a cloud! It can't hold any more."
}

// How the cloud on the stick measures up to an order, and the coins that serving it would earn.
pub data Progress { order: Order, score: Score, seconds_left: Int, coins: Int }

// `customer` counts from 1, and `progress` is none while no order shows.
pub data Trade {
  customer: Int = 1,
  progress: Progress? = none,
  till: Int = 0,
  best: Int = 0,
  is_closed: Bool = false,
}

pub data Report {
  tally: Tally = Tally {},
  trade: Trade = Trade {},
  advice: Advice = :watch,
  has_cloud: Bool = false,
  is_staying_open: Bool = false,
  is_open_or_closing: Bool = false,
  has_vendor: Bool = true,
}

pub fn report_on(game: Game) -> Report {
  (world, has_vendor) = (game.world, game.vendor is not none)
  Report {
    tally: world.sugar.tally(),
    trade: trade_in(game),
    advice: advice_for(world, has_vendor),
    has_vendor,
    has_cloud: world.has_cloud(),
    is_staying_open: world.is_staying_open(),
    is_open_or_closing: world.is_open_or_closing(),
  }
}

fn trade_in(game: Game) -> Trade {
  Trade {
    customer: game.evening.payments.size + 1,
    progress: progress_in(game),
    till: game.evening.till(),
    best: game.evening.best,
    is_closed: game.evening.is_closed(),
  }
}

fn progress_in(game: Game) -> Progress? {
  score = try game.evening.score_for(game.world.sugar.cloud)
  Progress {
    order: try game.evening.order(),
    score,
    seconds_left: max(time_allowed - game.evening.waited, 0).ceil_div(steps_per_second),
    coins: if game.world.has_cloud() { score.coins() } else { 0 },
  }
}

fn advice_for(world: World, has_vendor: Bool) -> Advice {
  if has_vendor { return advice_on_heat(world.degrees) else :watch }
  if world.is_staying_open() { return :pinch }
  if world.sugar.cloud.is_full() { return :full }
  if world.sugar.cup.is_empty() { return :pour }
  if advice_on_heat(world.degrees) is some(advice) { return advice }
  if not world.stick.is_twirling() { return :twirl }
  if world.stick.roughness > 0.3 { :slow_down } else { :carry_on }
}

fn advice_on_heat(degrees: heat.Degrees) -> Advice? {
  if degrees < heat.melting_point { return :melt }
  if degrees < heat.threads_from { return :stubs }
  if degrees > heat.threads_to { return :beads }
  none
}

// What's said of the last cloud that was served, and of what it earned.
pub fn last_verdict(game: Game) -> Text? {
  match game.last_buyer() {
    some(buyer) => "{verdict_on(buyer.treat.cloud)} {buyer.score.words()}"
    none => verdict_on(try game.world.stand.exhibits.last()?.treat.cloud)
  }
}

// What's said of a cloud as it's served. Its weight is rounded down.
fn verdict_on(cloud: Cloud) -> Text {
  across = shape.width_of(cloud).round().to_int() else panic("a cloud has no width")
  grams = "{cloud.milligrams / 1000}.{cloud.milligrams % 1000 / 100}"
  "{grams} g, and {across} cm across. {praise(across, cloud.density(), cloud.milligrams)}"
}

table praise(across: Int, density: Density, milligrams: Int) -> Str {
  _     | :lollipop | _       => "That's more of a lollipop."
  _     | :dense    | _       => "It's a little dense."
  ..=19 | _         | _       => "A dainty puff."
  ..=39 | _         | _       => "Light as air!"
  _     | _         | ..=4999 => "Light as air!"
  _     | _         | _       => "The pride of the fair!"
}
