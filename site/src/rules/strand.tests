fn spun(form: Form, size: Int, angle: F32) -> Strand {
  feed = Feed { angle, speed: 60, specks_left: size }
  var strand = Strand { specks: [], form, hold: :spinning(feed), range: 0.9, seed: 0 }
  for step in 0..size {
    if strand.hold is :spinning(left) { strand.extrude(:mint, left, F32(step) * step_seconds) }
    strand.drift(F32(step) * step_seconds)
  }

  strand
}

fn drift_for(edit strand: Strand, steps: Int) {
  for step in 0..steps { strand.drift(F32(step) * step_seconds) }
}

// This measures the picture, and not what the fibers say.
fn measured_length(strand: Strand) -> F32 {
  var total: F32 = 0
  for k in 1..strand.specks.size {
    total += (strand.specks[k].at - strand.specks[k - 1].at).length()
  }

  total
}

test "a thread draws out to many times its molten length, and a stub hardly does" {
  var thread = spun(:thread, 21, 0), stub = spun(:stub, 21, 0)
  drift_for(edit thread, 60)
  drift_for(edit stub, 60)
  expect thread.hold is :loose
  expect measured_length(thread) > 35 and measured_length(stub) < 25
}

test "however hard a cold strand is pulled, it gets no longer" (angle: u8, x: i8, y: i8) {
  var strand = spun(:thread, 21, F32(angle))
  drift_for(edit strand, 60)
  cold = copy strand
  strand.specks[20].at = shading.vec2(F32(x), F32(y))
  drift_for(edit strand, 1)
  for k in 1..21 {
    span = (strand.specks[k].at - strand.specks[k - 1].at).length()
    expect span <= link_length(cold.specks[k], cold.specks[k - 1]) + 0.001
  }
}

test "a strand stays in the bowl, and lands in the end" (form: Form, angle: u8) {
  var strand = spun(form, 12, F32(angle))
  expect not strand.has_landed()
  drift_for(edit strand, 900)
  expect strand.specks.all(speck => machine.share_of_way_out(speck.at) < 1)
  expect strand.has_landed()
}
