// The jars of colored sugar. Each one rises from the counter, pours a scoop, and goes back.
import shading { Vec2, smoothstep, vec2 }
import ./fiber { Length }
import ./flavor { Flavor }
import ./sugar { Sugar }

const lifting_steps = 30
const pouring_steps = 50
const trip_steps = 2 * lifting_steps + pouring_steps
pub const scoop = 3000

// `step` counts through a trip to the cup, and is 0 on the counter. It counts down again for a jar
// that has been sent back.
pub data Jar { flavor: Flavor, step: Int = 0, is_flowing: Bool = false, is_sent_back: Bool = false }

pub fn all() -> List<Jar> { Flavor.all.map(flavor => Jar { flavor }) }

pub table home_of(flavor: Flavor) -> Vec2 {
  :cherry    => vec2(-72, -2)
  :lemon     => vec2(-83, 9)
  :mint      => vec2(-70, 19)
  :blueberry => vec2(80, 3)
  :grape     => vec2(70, 17)
}

pub fn standing_at(place: Vec2) -> Flavor? {
  Flavor.all.last_where(flavor => ((place - home_of(flavor)) * vec2(1.35, 1)).length() < 8)
}

// A jar that's already on its way carries on, and one that was sent back turns round.
pub fn Jar.pick_up(edit self) { (@step, @is_sent_back) = (max(@step, 1), false) }

// It pours no more, and sinks to the counter from the height that it has reached.
pub fn Jar.send_back(edit self) {
  @step = min(min(@step, trip_steps - @step), lifting_steps)
  (@is_flowing, @is_sent_back) = (false, true)
}

pub fn Jar.advance(edit self, edit sugar: Sugar) {
  claim sugar.poured >= old sugar.poured and @flavor == old @flavor
  claim sugar.pours == old sugar.pours + [@flavor].repeat(sugar.poured - old sugar.poured)
  claim if old @is_sent_back { @is_sent_back and sugar.poured == old sugar.poured }
  claim every length: Length {
    sugar.amount(:set_at(length)) >= old sugar.amount(:set_at(length))
  }

  if @step == 0 { return }
  if @is_sent_back {
    @step -= 1
    return
  }

  before = sugar.poured
  if lifting_steps < @step <= lifting_steps + pouring_steps {
    sugar.pour(@flavor, scoop / pouring_steps)
  }

  @is_flowing = sugar.poured > before
  @step = (@step + 1) % trip_steps
}

// This is 0.0 on the counter, and 1.0 over the cup.
pub fn Jar.lift(self) -> F32 {
  smoothstep(0, lifting_steps, F32(min(@step, trip_steps - @step)))
}
