// Draws the whole stall, from back to front.
import browser
import graphics { Frame, RenderPass }
import shading { black, transparent }
import ../rules/winding
import ../world { World }
import ./bowl
import ./fair
import ./flakes { Pose }
import ./floss
import ./head
import ./jars
import ./paint { Stage, camera_for }
import ./stall
import ./threads { Threads }

pub fn draw(world: World, canvas: HTMLCanvasElement) {
  var frame = Frame.new(canvas)
  camera = camera_for(F32(frame.width) / F32(frame.height))
  stage = Stage { camera, pixel: camera.size.y / F32(frame.height), time: world.time() }
  glow = head.glow_at(world.degrees)

  beyond = frame.render_to_texture(
    (frame.width + 1) / 2,
    (frame.height + 1) / 2,
    transparent,
    (edit pass) => {
      pass.camera = camera
      fair.draw(edit pass, Stage { ..stage, pixel: max(stage.pixel * 2, 0.35) })
    },
  )

  frame.render_to_screen(black, (edit pass) => {
    pass.camera = camera
    stall.draw_counter(edit pass, stage, beyond)
    stall.draw_awning(edit pass, stage)
    jars.draw(edit pass, stage, world.jars.filter(jar => jar.step == 0))
    bowl.draw(edit pass, stage, glow)
    threads_of(world).draw(edit pass, stage)
    head.draw(edit pass, stage, world.sugar.cup, glow)
    jars.draw(edit pass, stage, world.jars.filter(jar => jar.step > 0))
    draw_cloud(edit pass, stage, world)
    for tuft in world.sugar.tufts { floss.draw_flakes(edit pass, stage, flakes.of_tuft(tuft)) }
  })
}

fn draw_cloud(edit pass: RenderPass, stage: Stage, world: World) {
  (cloud, stick) = (world.sugar.cloud, world.stick)
  pose = Pose { at: stick.at, tilt: stick.tilt, turn: stick.turn }
  floss.draw_shadow(edit pass, stick.at, F32(cloud.radius()) / 100)
  floss.draw_on_cone(edit pass, stage, flakes.of_cloud(cloud, pose), pose)
}

fn threads_of(world: World) -> Threads {
  var threads = Threads()
  for strand in world.sugar.bowl.litter { threads.add_landed(strand) }
  for strand in world.sugar.air.strands {
    end = strand.specks.last() else continue
    if strand.hold is :caught {
      threads.add_caught(strand, winding.tie_for(end.at, world.sugar.cloud, world.stick))
    } else {
      threads.add_flying(strand)
    }
  }

  threads
}
