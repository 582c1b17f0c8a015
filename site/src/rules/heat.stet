// What the head makes of sugar at each temperature.

// The dial's range, in degrees Celsius.
pub const coldest = 140
pub const hottest = 220
pub type Degrees = Int where coldest <= it <= hottest

pub const melting_point = 150
pub const threads_from = 172
pub const threads_to = 192
pub const ideal = 182

// A stub is only half melted, so it breaks off short. A bead is too runny to hold a thread at all.
pub type Form = stub | thread | bead

// The heats at which each form may come, in the figures that visitors are told. Only threads come
// from 172 to 192.
pub spec fn Form.comes_at(self, degrees: Degrees) -> Bool {
  match self {
    :stub => 150 <= degrees < 172
    :thread => 158 < degrees < 210
    :bead => 192 < degrees
  }
}

pub type Percent = Int where 0 <= it < 100

// What comes out of a hole in the head, or none if the sugar hasn't melted. `luck` is a random
// number, so the share of threads falls off gradually on both sides of the good range.
pub fn form_at(degrees: Degrees, luck: Percent) -> Form? {
  claim (result is none) == (degrees < melting_point)
  claim if threads_from <= degrees <= threads_to { result == some(Form.thread) }
  claim if result == some(Form.stub) { degrees < threads_from }
  claim if result == some(Form.bead) { degrees > threads_to }
  claim if melting_point <= degrees <= 158 { result == some(Form.stub) }
  claim if degrees >= 210 { result == some(Form.bead) }

  if degrees < melting_point { return none }
  if luck < spoiled_percent(threads_from - degrees) { return :stub }
  if luck < spoiled_percent(degrees - threads_to) { return :bead }
  :thread
}

// A thread uses far more sugar than a stub or a bead does, so this has to rise steeply for a few
// degrees to make a difference that shows.
table spoiled_percent(degrees_off: Int) -> Int {
  ..=0   => 0
  1..=3  => 50
  4..=7  => 80
  8..=13 => 95
  else   => 100
}
