// One visit to the stall: the world, its customers, who has the stick, and the clock that drives
// them.
import ./rules/buyer { Buyer }
import ./rules/evening { Evening }
import ./rules/heat { Degrees }
import ./rules/machine { steps_per_second }
import ./vendor { Vendor }
import ./world { Action, Hand, World }

part promises

// Only these and time change a game.
pub type Command =
  | act(Action)
  | move_hand(Hand)
  | set_dial(Degrees)
  | show_help(is_up: Bool)
  | take_stick
  | next_evening
  | request(Request)
  | answer(is_yes: Bool)

fn Command.is_heard_during_a_question(self) -> Bool {
  self is :move_hand(_) | :set_dial(_) | :show_help(_) | :answer(_)
}

// These may cost the visitor something, and then they wait for an answer.
pub type Request = call_vendor | start_afresh | wipe_down

// A request that's waiting, and what the visitor would lose by it.
pub data Question { request: Request, loses_cloud: Bool, loses_servings: Bool, coins_lost: Int }

// `vendor` is none while the visitor has the stick. `steps_due` carries part of a step from one
// frame to the next. `hand` is the visitor's, and `grips` has its presses and releases that no step
// has seen yet, since several may come between two steps. `has_served` is whether the visitor has
// served a cloud in this world. The newest of the `buyers` is last.
pub type Game {
  pub readonly world: World,
  pub readonly vendor: Vendor?,
  pub readonly question: Question? = none,
  pub readonly evening: Evening,
  pub readonly buyers: List<Buyer> = [],
  pub readonly shows_help: Bool = false,
  has_served: Bool = false,
  seed: Int,
  steps_due: F64 = 0.25,
  hand: Hand? = none,
  grips: Deque<Hand> = Deque(),
}
  // Nobody can open the cloud while a wipe waits for its answer.
  claim if @question?.request is some(:wipe_down) {
    @vendor is none and not @world.is_open_or_closing()
  }

// The vendor has already been at work for this many seconds when the page opens.
const head_start = 11

pub fn Game.new(seed: Int) -> Game {
  var game = Game { world: World.new(seed), vendor: Vendor.new(seed), evening: Evening(seed), seed }
  for _ in 0..head_start * steps_per_second { game.step() }
  game
}

pub fn Game.obey(edit self, command: Command) {
  // promises.stet spells out each of these rules.
  spec turn = Turn { game: old self, command }
  claim turn.keeps_the_heat(self)
  claim turn.adds_no_sugar(self)
  claim turn.spares_an_open_cloud(self)
  claim turn.loses_nothing_unasked(self)
  claim turn.sells_fairly(self)
  claim turn.keeps_the_till(self)
  claim turn.wipes_when_asked(self)

  if @question is not none and not command.is_heard_during_a_question() { return }
  match command {
    :act(action) => {
      // Anyone may pour while the vendor works, but to handle the cloud is to take it from him.
      if action is not :pour(_) { @take_stick() }
      if action is :serve and @world.has_cloud() { @serve() } else { @world.obey(action) }
    }
    :move_hand(hand) => @move_hand(hand)
    :set_dial(degrees) => @world.dial = degrees
    :show_help(is_up) => @shows_help = is_up
    :take_stick => @take_stick()
    :next_evening => @evening.begin_next()
    :request(:wipe_down) if @world.is_open_or_closing() => {}
    :request(request) => {
      @question = @question_for(request)
      if @question is none { @grant(request) }
    }
    :answer(is_yes) => if @question.take() is some(question) and is_yes { @grant(question.request) }
  }
}

// The vendor serves without coming here, so he never sells.
fn Game.serve(edit self) {
  @has_served = true
  customer = @evening.customer()
  match @evening.offer(@world.sugar.cloud) {
    some(score) => @buyers.push(Buyer { customer, treat: @world.hand_over(), score })
    none => @world.obey(:serve)
  }
}

// The buyer of the last cloud that was served, if it was bought and they haven't gone. The vendor
// serves without the game hearing of it, so this goes by age: a cloud on the stand that's younger
// than the buyer's was served after it.
pub fn Game.last_buyer(self) -> read Buyer? {
  buyer = try @buyers.last()
  is_outdated = @world.stand.exhibits.any(exhibit => exhibit.treat.age < buyer.treat.age)
  if is_outdated { none } else { buyer }
}

fn Game.question_for(self, request: Request) -> Question? {
  loses_cloud = @vendor is none and @world.has_cloud()
  loses_servings = request is :start_afresh and @has_served
  coins_lost = if request is :start_afresh { @evening.till() } else { 0 }
  if loses_cloud or loses_servings or coins_lost > 0 {
    Question { request, loses_cloud, loses_servings, coins_lost }
  } else {
    none
  }
}

fn Game.grant(edit self, request: Request) {
  proved require @question is none and not (request is :wipe_down and @world.is_open_or_closing())

  match request {
    :call_vendor => @vendor = Vendor.new(@seed + @world.stand.count)
    :start_afresh => {
      (@world, @vendor, @has_served, @buyers) = (@world.afresh(@seed), none, false, [])
      @evening.go_back_to_first()
    }
    :wipe_down => {
      @take_stick()
      @world.wipe_down()
    }
  }
}

fn Game.take_stick(edit self) {
  if @vendor.take() is not none { @world.change_hands() }
}

fn Game.move_hand(edit self, hand: Hand) {
  if hand.is_pressed != (@hand?.is_pressed else false) { @grips.push_back(hand) }
  @hand = hand
}

// Steps are all the same length. A hidden tab gets no frames, so the gap is limited.
pub fn Game.advance(edit self, seconds: F64) {
  // Neither time nor the vendor changes the till.
  claim @evening.payments == old @evening.payments and @evening.best == old @evening.best

  // The visitor's cloud gains nothing while a question or the help is up.
  claim if old @vendor is none and (old @question is not none or old @shows_help) {
    @world.sugar.cloud.milligrams <= old @world.sugar.cloud.milligrams
  }

  @steps_due = min(@steps_due + seconds * steps_per_second, 6.25)
  while @steps_due >= 1.0 {
    @step()
    @steps_due -= 1.0
  }
}

fn Game.step(edit self) {
  claim if old @vendor is not none
      or old @world.is_open_or_closing()
      or @question is not none
      or @shows_help {
    @evening.waited == old @evening.waited
  }

  // The visitor never winds for free: a customer who is waiting counts each step that adds sugar.
  claim if old @vendor is none
      and old @evening.order() is not none
      and @world.sugar.cloud.milligrams > old @world.sugar.cloud.milligrams {
    @evening.waited == old @evening.waited + 1
  }

  next = @grips.pop_front() else @hand else @world.hand
  if edit @vendor is some(vendor) { vendor.act(edit @world) } else { @world.hand = next }
  @evening.step(@is_clock_running())
  buyer.step(edit @buyers)
  @world.step(may_twirl: not @is_interrupted())
}

// The visitor has the stick, but a question or the help is in their way.
pub fn Game.is_interrupted(self) -> Bool {
  @vendor is none and (@question is not none or @shows_help)
}

// A customer only counts the time that the visitor could have spent spinning.
fn Game.is_clock_running(self) -> Bool {
  @vendor is none and not @world.is_open_or_closing() and not @is_interrupted()
}
