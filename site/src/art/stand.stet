// Draws the finished clouds. One that's standing still is worked out once, and kept on the GPU.
import graphics { RenderPass }
import math { pi }
import shading { Vec2, mix, sin, smoothstep, vec2 }
import ../rules/book { Book, parts_of }
import ../rules/stand { Stand, Treat, carrying_steps, places }
import ../rules/stick { Stick }
import ./floss { Candy }
import ./paint { Stage }

// The nearest places to the middle fill first, since a narrow window shows no others.
const spots: [Vec2; places] = [
  vec2(47, -32), vec2(-47, -32), vec2(67, -31), vec2(-67, -31), vec2(87, -31), vec2(-87, -31),
]

// The keys are the treats' numbers.
pub type Display { still: Map<Int, Candy> = Map() }

pub fn Display.new() -> Display { Display {} }

pub fn Display.update(edit self, stand: Stand) {
  @still.retain(
    (number, _) => stand.treats.any(treat => treat.number == number and treat.is_still())
  )
  for treat in stand.treats {
    if treat.is_still() and not @still.has(treat.number) { @still[treat.number] = on_stand(treat) }
  }
}

pub fn Display.draw_still(self, edit pass: RenderPass, stage: Stage) {
  for _, candy in @still { candy.draw(edit pass, stage) }
}

pub fn draw_moving(edit pass: RenderPass, stage: Stage, stand: Stand) {
  for treat in stand.treats {
    if not treat.is_still() { on_stand(treat).draw(edit pass, stage) }
  }
}

fn on_stand(treat: Treat) -> Candy {
  spot = spots[treat.number % places]
  candy_for(treat, spot, spot.x * 0.001, 0.42)
}

// A treat that's at a spot, or on its way there.
pub fn candy_for(treat: Treat, spot: Vec2, tilt: F32, scale_there: F32) -> Candy {
  arrival = smoothstep(0, carrying_steps, F32(treat.age))
  departure = (F32(treat.cleared_for) / carrying_steps).powi(2)
  scale = mix(1, scale_there, arrival)
  stick = Stick {
    ..treat.from,
    at: treat.from.at.mix(spot, arrival) - vec2(0, sin(arrival * pi) * 10 + departure * 150),
    tilt: mix(treat.from.tilt, tilt, arrival),
  }

  book = treat.book.map(open => Book { ..open, spread: open.spread * scale })
  Candy.of(treat.cloud, parts_of(stick, book), scale)
}
