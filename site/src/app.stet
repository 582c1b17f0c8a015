// The page: it passes input to the world, steps it 60 times a second, and draws it on each frame.
import browser
import gpu
import graphics
import shading { vec2 }
import widgets/toasts
import ./art/paint
import ./art/scene
import ./art/stand { Display }
import ./controls { Controls }
import ./report { Report, report_on, verdict_on }
import ./rules/jars
import ./rules/machine { steps_per_second }
import ./world { Hand, World }

var screen: HTMLCanvasElement? = none
var has_gpu: Bool? = none
var latest = Report {}
var gpus_lost = 0
var hand: Hand? = none

fn follow(event: PointerEvent, is_pressed: Bool) {
  window_size = vec2(F32(max(event.width, 1.0)), F32(max(event.height, 1.0)))
  camera = paint.camera_for(window_size.x / window_size.y)
  at = camera.top_left + vec2(F32(event.x), F32(event.y)) / window_size * camera.size
  is_new_press = is_pressed and @hand?.is_pressed != true
  if is_new_press and jars.standing_at(at) is some(flavor) {
    controls.give(:pour(flavor))
    return
  }

  @hand = Hand { at, is_pressed }
}

// A browser may take its GPU away, as after a long sleep, and then have none for a while.
task find_gpu {
  loop {
    @has_gpu = await gpu.start()
    if @has_gpu == true {
      await gpu.lost()
      @has_gpu = none
      @gpus_lost += 1
    }

    await sleep(2s)
  }
}

// The world is a local, since a var this large would be copied on every frame. It keeps nothing on
// the GPU, so it just waits if that's lost.
task play {
  run while @screen is some(canvas)

  var stall = World.new(1), display = Display(), seen_lost = 0, announced = 0
  var last_frame = await Window.next_frame(), steps_due = 0.25, last_report = 0.0
  loop {
    now = await Window.next_frame()

    // Steps are all the same length. A hidden tab gets no frames, so the gap is limited.
    steps_due = min(steps_due + (now - last_frame) / 1000.0 * steps_per_second, 6.25)
    last_frame = now
    if @has_gpu != true { continue }
    if @hand is some(hand) { stall.hand = hand }
    stall.dial = controls.dial
    for order in controls.take_orders() { stall.obey(order) }
    while steps_due >= 1.0 {
      stall.step()
      steps_due -= 1.0
    }

    if stall.stand.count > announced and stall.stand.treats.last() is some(treat) {
      toasts.show(verdict_on(treat.cloud))
      announced = stall.stand.count
    }

    // Figures that changed on every frame would be too quick to read.
    if now - last_report >= 100.0 { (@latest, last_report) = (report_on(stall), now) }
    graphics.resize_to_display(canvas, most_pixels: 2_600_000)
    if seen_lost != @gpus_lost { (display, seen_lost) = (Display(), @gpus_lost) }
    scene.draw(stall, edit display, canvas)
  }
}

view Page() {
  <main class="dark" on.keydown={controls.hear_key(event)}>
    <canvas
      role="img"
      aria-label="A cotton candy machine at a fairground"
      on.mount={@screen = element}
      on.pointerdown={follow(event, true)}
      on.pointermove={follow(event, @hand?.is_pressed == true)}
      on.pointerup={follow(event, false)}
      on.pointercancel={follow(event, false)}
    ></canvas>
    if @has_gpu == false {
      <p class="no-gpu">"This page needs WebGPU."</p>
    } else {
      <Controls report={@latest}/>
    }
  </main>
}
