// Draws the whole stall, from back to front.
import browser
import graphics { Frame }
import shading { rgb }
import ../world { World }
import ./bowl
import ./head
import ./paint { Stage, camera_for }
import ./threads { Threads }

pub fn draw(world: World, canvas: HTMLCanvasElement) {
  var frame = Frame.new(canvas)
  camera = camera_for(F32(frame.width) / F32(frame.height))
  stage = Stage { camera, pixel: camera.size.y / F32(frame.height), time: world.time() }
  glow = head.glow_at(world.degrees)

  frame.render_to_screen(rgb(0.01, 0.01, 0.03), (edit pass) => {
    pass.camera = camera
    bowl.draw(edit pass, stage, glow)
    threads_of(world).draw(edit pass, stage)
    head.draw(edit pass, stage, world.sugar.cup, glow)
  })
}

fn threads_of(world: World) -> Threads {
  var threads = Threads()
  for strand in world.sugar.bowl.litter { threads.add_landed(strand) }
  for strand in world.sugar.air.strands { threads.add_flying(strand) }
  threads
}
