// Draws the finished clouds. One that's standing still is worked out once, and kept on the GPU.
import graphics { RenderPass }
import math { pi }
import shading { Vec2, mix, sin, smoothstep, vec2 }
import ../rules/book { Book, parts_of }
import ../rules/stand { Exhibit, Stand, places }
import ../rules/stick { Stick }
import ../rules/treat { Treat, carrying_steps }
import ./floss { Candy }
import ./paint { Stage }

// The nearest places to the middle fill first, since a narrow window shows no others.
const spots: [Vec2; places] = [
  vec2(47, -32), vec2(-47, -32), vec2(67, -31), vec2(-67, -31), vec2(87, -31), vec2(-87, -31),
]

// The keys are the exhibits' numbers.
pub type Display { still: Map<Int, Candy> = Map() }

pub fn Display.new() -> Display { Display {} }

pub fn Display.update(edit self, stand: Stand) {
  @still.retain(
    (number, _) => stand.exhibits.any(exhibit => exhibit.number == number and exhibit.is_still())
  )
  for exhibit in stand.exhibits {
    if exhibit.is_still() and not @still.has(exhibit.number) {
      @still[exhibit.number] = on_stand(exhibit)
    }
  }
}

pub fn Display.draw_still(self, edit pass: RenderPass, stage: Stage) {
  for _, candy in @still { candy.draw(edit pass, stage) }
}

pub fn draw_moving(edit pass: RenderPass, stage: Stage, stand: Stand) {
  for exhibit in stand.exhibits {
    if not exhibit.is_still() { on_stand(exhibit).draw(edit pass, stage) }
  }
}

fn on_stand(exhibit: Exhibit) -> Candy {
  spot = spots[exhibit.number % places]
  departure = (F32(exhibit.cleared_for) / carrying_steps).powi(2)
  candy_for(exhibit.treat, spot, spot.x * 0.001, 0.42, lift: departure * 150)
}

// A treat that's at a spot, or on its way there. `lift` raises it, in centimeters.
pub fn candy_for(treat: Treat, spot: Vec2, tilt: F32, scale_there: F32, lift: F32 = 0) -> Candy {
  arrival = smoothstep(0, carrying_steps, F32(treat.age))
  scale = mix(1, scale_there, arrival)
  stick = Stick {
    ..treat.from,
    at: treat.from.at.mix(spot, arrival) - vec2(0, sin(arrival * pi) * 10 + lift),
    tilt: mix(treat.from.tilt, tilt, arrival),
  }

  book = treat.book.map(open => Book { ..open, spread: open.spread * scale })
  Candy.of(treat.cloud, parts_of(stick, book), scale)
}
