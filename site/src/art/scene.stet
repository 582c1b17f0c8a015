// Draws the whole stall, from back to front.
import browser
import graphics { Frame, RenderPass }
import shading { black, transparent }
import ../game { Game }
import ../rules/winding
import ../world { World }
import ./bowl
import ./customers
import ./fair
import ./fingers
import ./fireworks
import ./floss { Candy }
import ./glaze { Glaze }
import ./head
import ./jars
import ./paint { Stage, camera_for }
import ./stall
import ./stand { Display }
import ./threads { Threads }

pub fn draw(game: Game, edit display: Display, canvas: HTMLCanvasElement, is_on_keys: Bool) {
  world = game.world
  var frame = Frame.new(canvas)
  camera = camera_for(F32(frame.width) / F32(frame.height))
  stage = Stage { camera, pixel: camera.size.y / F32(frame.height), time: world.time() }
  display.update(world.stand)

  (width, height) = ((frame.width + 1) / 2, (frame.height + 1) / 2)
  beyond = frame.render_to_texture(width, height, transparent, (edit pass) => {
    pass.camera = camera
    fair.draw(edit pass, Stage { ..stage, pixel: max(stage.pixel * 2, 0.35) })
    draw_fireworks(edit pass, stage, game)
  })

  frame.render_to_screen(black, (edit pass) => {
    pass.camera = camera
    stall.draw_counter(edit pass, stage, beyond)
    customers.draw(edit pass, stage, game.evening, game.buyers)
    stall.draw_awning(edit pass, stage)
    display.draw_still(edit pass, stage)
    jars.draw(edit pass, stage, world.jars.filter(jar => jar.step == 0))
    draw_machine(edit pass, stage, world)
    jars.draw(edit pass, stage, world.jars.filter(jar => jar.step > 0))
    stand.draw_moving(edit pass, stage, world.stand)
    customers.draw_handovers(edit pass, stage, game.buyers)
    draw_cloud(edit pass, stage, world)
    if is_on_keys and world.is_staying_open() { fingers.draw(edit pass, stage, world.hand.at) }
  })
}

// They're for the last cloud that was served.
fn draw_fireworks(edit pass: RenderPass, stage: Stage, game: Game) {
  if game.last_buyer() is some(buyer) {
    fireworks.draw(edit pass, stage, buyer.treat, buyer.customer)
  } else if game.world.stand.exhibits.last() is some(exhibit) {
    fireworks.draw(edit pass, stage, exhibit.treat, exhibit.number)
  }
}

fn draw_machine(edit pass: RenderPass, stage: Stage, world: World) {
  glow = head.glow_at(world.degrees)
  bowl.draw(edit pass, stage, glow, Glaze.of(world.sugar.bowl))
  threads_of(world).draw(edit pass, stage)
  head.draw(edit pass, stage, world.sugar.cup, glow)
}

fn draw_cloud(edit pass: RenderPass, stage: Stage, world: World) {
  (cloud, stick) = (world.sugar.cloud, world.stick)
  floss.draw_shadow(edit pass, stick.at, F32(cloud.radius()) / 100)
  Candy.of(cloud, world.parts(), 1).draw(edit pass, stage)
  for tuft in world.sugar.tufts { floss.draw_tuft(edit pass, stage, tuft) }
}

fn threads_of(world: World) -> Threads {
  var threads = Threads()
  for strand in world.sugar.bowl.litter { threads.add_landed(strand) }
  for strand in world.sugar.air.strands {
    end = strand.specks.last() else continue
    if strand.hold is :caught {
      threads.add_caught(strand, winding.tie_for(end.at, world.sugar.cloud, world.stick))
    } else {
      threads.add_flying(strand)
    }
  }

  threads
}
