// What `Game.obey` is proved to do, with a function for each rule. None of this is built.
part of game

// A command, and the game as it was when that came. Each rule is also given the game afterwards.
spec data Turn { game: Game, command: Command }

// The visitor has the stick, with 0.4 g or more on it.
spec fn Turn.holds_cloud(self) -> Bool {
  @game.vendor is none and @game.world.sugar.cloud.milligrams >= 400
}

spec fn Turn.agrees(self) -> Bool { @game.question is not none and @command is :answer(true) }

// The visitor says yes to this request, or makes it with no cloud to lose.
spec fn Turn.goes_ahead_with(self, request: Request) -> Bool {
  match @game.question {
    some(question) => @agrees() and question.request == request
    none => @command == :request(request) and not @holds_cloud()
  }
}

// Only setting the dial moves it, and that moves nothing else.
spec fn Turn.keeps_the_heat(self, after: Game) -> Bool {
  if @command is :set_dial(degrees) {
    after.world.has_only_dial_set(@game.world, degrees) and identical(after.vendor, @game.vendor)
  } else {
    after.world.heats_on_from(@game.world)
  }
}

// Only time adds to a cloud.
spec fn Turn.adds_no_sugar(self, after: Game) -> Bool {
  after.world.sugar.cloud.milligrams <= @game.world.sugar.cloud.milligrams
}

spec fn Turn.spares_an_open_cloud(self, after: Game) -> Bool {
  if not @game.world.is_open_or_closing() { return true }

  // No command changes it, whoever has it, except to serve it or to start afresh.
  is_unchanged = if @command is not :act(:serve) and not @goes_ahead_with(:start_afresh) {
    identical(after.world.sugar.cloud, @game.world.sugar.cloud)
  }

  // Asking for a wipe does nothing, then or later.
  ignores_wipe = if @command is :request(:wipe_down) { identical(after, @game) }

  is_unchanged and ignores_wipe
}

spec fn Turn.loses_nothing_unasked(self, after: Game) -> Bool {
  (was, now) = (@game.world.sugar, after.world.sugar)

  // The visitor keeps their cloud until they serve it, or agree to lose it.
  keeps_cloud = if @holds_cloud() and not @agrees() and @command is not :act(:serve) {
    after.vendor is none and identical(now.cloud, was.cloud)
  }

  // They keep what they've served until they agree, too.
  notes_serving = if now.served > was.served { after.has_served }
  keeps_servings = if @game.has_served and not @agrees() {
    after.has_served and now.served >= was.served
  }

  // While a question is waiting, only a yes changes who has the stick, or the world but its dial.
  waits = if @game.question is not none and not @agrees() and @command is not :set_dial(_) {
    identical((after.world, after.vendor), (@game.world, @game.vendor))
  }

  keeps_cloud and notes_serving and keeps_servings and waits
}

spec fn Turn.sells_fairly(self, after: Game) -> Bool {
  (cloud, paid) = (@game.world.sugar.cloud, @game.evening.payments)
  is_sale = after.evening.payments.size > paid.size

  // A payment is for the cloud that was on the stick, which goes to its buyer and nowhere else.
  // That leaves the stick bare, so the cloud can't be sold again.
  hands_it_over = if is_sale {
    @command is :act(:serve)
      and @game.evening.score_for(cloud) is some(score)
      and score.colors
      and after.evening.payments == paid + [score.coins()]
      and after.buyers.last() is some(buyer)
      and identical(buyer.treat.cloud, cloud)
      and identical(after.world.stand, @game.world.stand)
      and after.world.sugar.cloud.milligrams == 0
      and after.world.sugar.served == @game.world.sugar.served + cloud.milligrams
  }

  // A cloud in the colors of the order that's showing is always bought.
  is_bought = if @command is :act(:serve)
      and @game.question is none
      and cloud.milligrams >= 400
      and @game.evening.score_for(cloud) is some(score)
      and score.colors {
    is_sale
  }

  hands_it_over and is_bought
}

spec fn Turn.keeps_the_till(self, after: Game) -> Bool {
  (was, now) = (@game.evening, after.evening)

  // It's only emptied for the next evening, or once the visitor has agreed.
  moves_on = @command is :next_evening and was.is_closed()
  keeps_coins = now.payments.size > was.payments.size
    or now.payments == was.payments
    or (now.payments.is_empty() and (@agrees() or moves_on))

  // The next evening moves no sugar.
  keeps_world = if @command is :next_evening { identical(after.world, @game.world) }

  keeps_coins and keeps_world and now.best >= was.best
}

// A closed cloud is wiped at once unless the visitor holds it, and then when they agree. That
// leaves them the stick, and doesn't touch the order, its clock or the till.
spec fn Turn.wipes_when_asked(self, after: Game) -> Bool {
  if @goes_ahead_with(:wipe_down) and not @game.world.is_open_or_closing() {
    after.world.is_wiped_from(@game.world)
      and after.vendor is none
      and after.question is none
      and identical((after.evening, after.buyers), (@game.evening, @game.buyers))
  }
}
