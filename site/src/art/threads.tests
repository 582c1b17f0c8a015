import ../rules/fiber { Fiber }
import ../rules/strand { Speck }

test "a caught strand is drawn all the way to where it's tied to the cloud" {
  specks = [vec2(0, 0), vec2(3, 0)].map(at => Speck {
    at,
    velocity: Vec2.zero(),
    flavor: :mint,
    fiber: Fiber.molten(0),
  })

  var threads = Threads()
  threads.add_caught(Strand { specks, form: :thread, hold: :caught, range: 1, seed: 0 }, vec2(5, 2))

  stage = Stage { camera: paint.camera_for(1), pixel: 0.1, time: 0 }
  expect threads.pieces[1].corner(1, 0, stage).0 == vec2(5, 2)
}
