// The page: it passes input to the game, and draws the world on each frame.
import browser
import gpu
import graphics
import widgets/dialog
import widgets/toasts
import ./art/scene
import ./art/stand { Display }
import ./card { Card }
import ./commands
import ./controls { Controls }
import ./dial
import ./game { Command, Game }
import ./help
import ./keys
import ./pointer
import ./presses
import ./questions
import ./report { Report, last_verdict, report_on }
import ./rules/cloud
import ./rules/evening
import ./rules/fiber
import ./rules/strand
import ./rules/sugar
import ./rules/winding

// Only the head makes molten sugar, so nothing can warm a strand up again.
claim never uses fiber.Fiber.molten except [strand.Strand.extrude]

// Sugar only gets into a cloud by reeling, which proves that the speck itself is touching.
claim never uses cloud.Cloud.wind except [winding.reel]

// Customers only pay for a cloud that the visitor serves, which takes it off the stick.
claim never uses evening.Evening.offer except [game.Game.obey]

// Only a visitor's command wipes, so the vendor never does.
claim never uses sugar.Sugar.wipe except [game.Game.obey]

// The game only hears a yes that the visitor gave.
claim before commands.give(command) { command is not :answer(true) or dialog.confirm returned true }

var screen: HTMLCanvasElement? = none
var has_gpu: Bool? = none
var gpus_lost = 0
var latest = Report {}

// A browser may take its GPU away, as after a long sleep, and then have none for a while.
task find_gpu {
  loop {
    @has_gpu = await gpu.start()
    if @has_gpu == true {
      await gpu.lost()
      @has_gpu = none
      @gpus_lost += 1
    }

    await sleep(2s)
  }
}

// The game is a local, since a var this large would be copied on every frame. It keeps nothing on
// the GPU, so it just waits if that's lost.
task play {
  run while @screen is some(canvas)

  var game = Game.new(1), display = Display(), seen_lost = 0
  var last_frame = await Window.next_frame(), last_report = 0.0
  loop {
    now = await Window.next_frame()
    seconds = (now - replace(edit last_frame, now)) / 1000.0
    if @has_gpu != true { continue }
    if replace(edit seen_lost, @gpus_lost) != @gpus_lost { display = Display() }

    was_interrupted = game.is_interrupted()
    update(edit game, seconds)
    graphics.resize_to_display(canvas, most_pixels: 2_600_000)
    scene.draw(game, edit display, canvas, pointer.is_on_keys and game.vendor is none)

    // Figures that changed on every frame would be too quick to read. But they catch up at once
    // when a dialog stops the stick, or the cloud would seem to grow behind it.
    if now - last_report >= 99.0 or game.is_interrupted() != was_interrupted {
      (@latest, last_report) = (report_on(game), now)
    }
  }
}

fn update(edit game: Game, seconds: F64) {
  served_before = game.world.sugar.served
  for command in commands_for_frame() { game.obey(command) }
  if game.question is some(question) { questions.ask(question) }
  game.advance(seconds)

  if game.world.sugar.served > served_before and last_verdict(game) is some(verdict) {
    toasts.show(verdict)
  }
}

// What the visitor has done since the last frame, and then how they've left things.
fn commands_for_frame() -> List<Command> {
  var given = commands.take_given()
  if pointer.hand is some(hand) { given.push(:move_hand(hand)) }
  given + [:set_dial(dial.degrees), :show_help(help.is_up)]
}

view Page() {
  <main class="dark" on.mount={presses.guard()} on.keydown={keys.hear(event)}>
    <canvas
      role="img"
      aria-label="A cotton candy machine at a fairground. Press to twirl the stick, or hold Space and use the arrow keys."
      tabindex="0"
      class.tearing={@latest.is_staying_open}
      on.mount={@screen = element}
      on.pointerdown={pointer.press(event)}
      on.pointermove={pointer.move(event)}
      on.pointerup={pointer.lift(event)}
      on.pointercancel={pointer.lift(event)}
      on.keydown={pointer.hear_key(event)}
      on.keyup={if event.key == " " { pointer.release_key() }}
      on.blur={pointer.release_key()}
    ></canvas>
    if @has_gpu == false {
      <p class="no-gpu">"This page needs WebGPU."</p>
    } else {
      <Controls report={@latest}/>
      <Card trade={@latest.trade}/>
    }
    <dialog.ConfirmDialog/>
  </main>
}
