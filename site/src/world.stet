// Everything at the stall that changes. Nothing here draws, or needs a GPU.
import random { Rng }
import shading { Vec2, vec2 }
import ./rules/book { Book, Part, parts_of }
import ./rules/fiber { Length }
import ./rules/flavor { Flavor }
import ./rules/heat { Degrees }
import ./rules/jars { Jar }
import ./rules/machine { step_seconds, steps_per_second }
import ./rules/stand { Stand }
import ./rules/stick { Stick }
import ./rules/sugar { Sugar }
import ./rules/treat { Treat }

pub const resting_place: Vec2 = vec2(34, 2)

// Pressing twirls the stick, or pinches the cloud while that's being torn.
pub data Hand { at: Vec2, is_pressed: Bool = false }

// What the visitor and the vendor can both do, besides moving a hand.
pub type Action = pour(Flavor) | tear_open | close | serve

// To be torn, the cloud is first lifted out of the bowl, which takes `steps_left`. It's then open,
// and can be pinched, until it's told to close.
pub type Task = spinning | lifting(steps_left: Int) | tearing(Book) | closing(Book)

fn Task.book(self) -> Book? {
  if self is :tearing(book) | :closing(book) { book } else { none }
}

// This lasts from the moment that the cloud is torn until its halves have met again.
fn Task.is_open_or_closing(self) -> Bool {
  // Other claims go by this function, so it has one of its own.
  claim result == (self is :lifting(_) | :tearing(_) | :closing(_))

  self is not :spinning
}

// Less than this many milligrams is too little to tear or to serve.
const smallest_cloud = 400

// `degrees` is the heat of the head, which takes a moment to catch up with the dial.
pub type World {
  pub readonly sugar: Sugar,
  pub readonly stick: Stick = Stick { at: resting_place },
  pub readonly degrees: Degrees = heat.ideal,
  pub readonly jars: List<Jar> = jars.all(),
  pub readonly stand: Stand = Stand(),
  pub dial: Degrees = heat.ideal,
  pub hand: Hand = Hand { at: resting_place },
  pub readonly task: Task = :spinning,
  was_pressed: Bool = false,
  steps: Int = 0,
  dice: Rng,
}
  // The sugar's own claims hold from step to step, since it's never swapped for other sugar.
  claim every method {
    @sugar.poured >= old @sugar.poured and @sugar.pours[..old @sugar.poured] == old @sugar.pours
  }
  claim every method {
    every length: Length {
      @sugar.amount(:set_at(length)) >= old @sugar.amount(:set_at(length))
    }
  }
  // Only serving and a step's pinch take sugar from an open cloud. Their own claims say how much.
  claim every method except [obey, hand_over, step, use_hand] {
    if old @task.is_open_or_closing() { identical(@sugar.cloud, old @sugar.cloud) }
  }

// The dial is where it was, and the head has only moved toward it.
pub spec fn World.heats_on_from(self, before: World) -> Bool {
  @dial == before.dial and min(before.degrees, @dial) <= @degrees <= max(before.degrees, @dial)
}

pub spec fn World.has_only_dial_set(self, before: World, degrees: Degrees) -> Bool {
  identical(self, World { ..before, dial: degrees })
}

pub fn World.new(seed: Int) -> World {
  var sugar = Sugar()
  sugar.pour(:cherry, jars.scoop)
  World { sugar, dice: random.new(seed) }
}

// A new world, whose machine is as hot as this one's.
pub fn World.afresh(self, seed: Int) -> World {
  World { ..World.new(seed), dial: @dial, degrees: @degrees }
}

// An F32 is too coarse for long times, so the clock starts again each hour.
pub fn World.time(self) -> F32 { F32(@steps % (3600 * steps_per_second)) * step_seconds }

pub fn World.has_cloud(self) -> Bool { @sugar.cloud.milligrams >= smallest_cloud }

// The cloud has been torn open, or is about to be, and hasn't been told to close.
pub fn World.is_staying_open(self) -> Bool { @task is :lifting(_) | :tearing(_) }

pub fn World.is_open_or_closing(self) -> Bool { @task.is_open_or_closing() }

// Where the cloud is, whole or in halves.
pub fn World.parts(self) -> List<Part> { parts_of(@stick, @task.book()) }

pub fn World.obey(edit self, action: Action) {
  claim action is :serve or identical(@sugar.cloud, old @sugar.cloud)

  match action {
    :pour(flavor) => @jars[Int(flavor)].pick_up()
    :tear_open => if @has_cloud() and not @is_staying_open() {
      @task = if @task.book() is some(book) { :tearing(book) } else { :lifting(45) }
    }
    :close => @task = if @task.book() is some(book) { :closing(book) } else { :spinning }
    :serve => if @has_cloud() { @stand.add(@hand_over()) }
  }
}

// The sugar is all in the glaze, the jars are going back, and the rest is as it was.
pub spec fn World.is_wiped_from(self, before: World) -> Bool {
  @sugar.is_wiped()
    and (@sugar.poured, @sugar.served) == (before.sugar.poured, before.sugar.served)
    and (every jar in @jars { jar.is_sent_back })
    and (@dial, @degrees) == (before.dial, before.degrees)
    and identical(@stand, before.stand)
}

// Readies the machine for a new color. This isn't an Action, since the vendor never wipes.
pub fn World.wipe_down(edit self) {
  proved require not @is_open_or_closing()
  claim @is_wiped_from(old self)

  @sugar.wipe()
  for edit jar in @jars { jar.send_back() }
}

// The next hand is someone else's, so the way to it isn't a stroke.
pub fn World.change_hands(edit self) { (@hand.is_pressed, @stick.grip) = (false, none) }

// Serves the cloud, for the stand or for a buyer. A new stick comes up from under the counter.
pub fn World.hand_over(edit self) -> Treat {
  treat = Treat { cloud: @sugar.serve(), from: @stick, book: @task.book() }
  @stick = Stick { at: vec2(@hand.at.x, 80), seed: F32(@dice.below(100)) }
  @task = :spinning
  treat
}

// A hand that may not twirl is still pressed, so it doesn't pinch anew when it may again.
pub fn World.step(edit self, may_twirl: Bool = true) {
  // The sugar meets the stick and the heat that are drawn.
  claim every Sugar.gather(stick: used) returned _ { identical(used, @stick) }
  claim every Sugar.spin(degrees: used) returned _ { used == @degrees }
  claim @heats_on_from(old self)

  // A cloud never opens by itself.
  claim if @is_open_or_closing() { old @is_open_or_closing() }

  // Jars that were sent back pour nothing until one is picked up again.
  claim if (every jar in old @jars { jar.is_sent_back }) {
    @sugar.poured == old @sugar.poured and every jar in @jars { jar.is_sent_back }
  }

  // The cloud only loses a gram, and only as the fingers close. Nothing else changes it, unless the
  // stick is being used for spinning.
  spec is_pinch = old @task is :tearing(_) and old @hand.is_pressed and not old @was_pressed
  claim old @sugar.cloud.milligrams - @sugar.cloud.milligrams <= if is_pinch { 1000 } else { 0 }
  claim is_pinch
    or (may_twirl and not old @is_open_or_closing())
    or identical(@sugar.cloud, old @sugar.cloud)
  claim if is_pinch { @sugar.cloud.milligrams <= old @sugar.cloud.milligrams }
  claim @was_pressed == old @hand.is_pressed

  @steps += 1
  if @steps % 3 == 0 { @degrees += (@dial - @degrees).clamp(-1, 1) }
  for edit jar in @jars { jar.advance(edit @sugar) }
  @stand.step()

  // A stick takes a moment to stop turning, and mustn't wind meanwhile.
  may_wind = may_twirl and not @is_open_or_closing()
  @use_hand(may_twirl)

  // Gathering only moves the end of a strand. Spinning comes last, so that the rest has followed by
  // the time that it's drawn.
  if may_wind { @sugar.gather(@stick, edit @dice) } else { @sugar.let_go() }
  @sugar.spin(@degrees, @time(), edit @dice)
}

fn World.use_hand(edit self, may_twirl: Bool) {
  spec is_pinch = old @task is :tearing(_) and old @hand.is_pressed and not old @was_pressed
  claim is_pinch or identical(@sugar.cloud, old @sugar.cloud)
  claim 0 <= old @sugar.cloud.milligrams - @sugar.cloud.milligrams <= 1000
  claim @was_pressed == old @hand.is_pressed
  claim @dial == old @dial and @degrees == old @degrees
  claim if @is_open_or_closing() { old @is_open_or_closing() }

  match @task {
    :spinning => @stick.follow(@hand.at, @hand.is_pressed and may_twirl)
    :lifting(steps_left) => {
      @hold_stick_up()
      @task = if steps_left > 0 {
        :lifting(steps_left - 1)
      } else {
        :tearing(Book(@sugar.cloud, @stick))
      }
    }
    :tearing(book) => {
      @hold_stick_up()
      @task = :tearing(book.wider())
      if @hand.is_pressed and not @was_pressed { @sugar.pinch(@parts(), @hand.at) }
    }
    :closing(book) => {
      @hold_stick_up()
      @task = if book.narrower() is some(narrower) { :closing(narrower) } else { :spinning }
    }
  }

  @was_pressed = @hand.is_pressed
  @sugar.move_tufts(
    if @task is :tearing(_) and @hand.is_pressed { @hand.at } else { none },
    edit @dice,
  )
}

// The stick is held to the left, which leaves room for the cloud to open on the right.
fn World.hold_stick_up(edit self) { @stick.follow(vec2(-25, -22), false) }
