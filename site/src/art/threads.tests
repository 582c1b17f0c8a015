import ../rules/helpers { cold_thread }

// The length of each strand's ribbon, measured down its middle, in the order that they were added.
pub fn drawn_lengths(threads: Threads) -> List<F32> {
  stage = Stage { camera: paint.camera_for(1), pixel: 0.1, time: 0 }
  var lengths = List<F32>(), reached = Vec2.zero()
  for piece in threads.pieces {
    for joint in 0..ribbon_joints {
      (at, _) = piece.corner(F32(joint) / (ribbon_joints - 1), 0, stage)
      if piece.along == 0 and joint == 0 {
        lengths.push(0)
      } else {
        lengths[lengths.size - 1] += (at - reached).length()
      }

      reached = at
    }
  }

  lengths
}

test "a caught strand is drawn all the way to where it's tied to the cloud" {
  var threads = Threads()
  threads.add_caught(cold_thread(vec2(0, 0), :caught, size: 2, spacing: 3), vec2(5, 2))

  stage = Stage { camera: paint.camera_for(1), pixel: 0.1, time: 0 }
  expect threads.pieces[1].corner(1, 0, stage).0 == vec2(5, 2)
  expect 5.38 < drawn_lengths(threads)[0] < 5.83
}
