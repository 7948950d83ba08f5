// The ring, which closes in on a bout that drags. It goes by the bout's clock alone, and has one
// radius for both ends. Distances are in millimetres.
import ./action

const full_radius = 2275

// How far the straw comes in at each tick.
const closing_speed = 5

// How many ticks the straw stays where it is.
const open_ticks = 750
const refought_open_ticks = 250

// Once the straw is moving, no man is made to give ground within this distance of it.
const closing_margin = 250

pub data Ring {
  // How many ticks have been fought, from the start of the charge.
  age: Size = 0,
  // Whether the bout before this one was a dead heat.
  is_refought: Bool = false,
}

// The claims give times and distances as README.md does, and not by the constants that they check.
pub spec fn Ring.ms_fought(self) -> Int { @age * action.tick.ms() }

spec fn Ring.ms_open(self) -> Int {
  if @is_refought { 5000 } else { 15_000 }
}

// The ring one tick later.
pub fn Ring.advanced(self) -> Ring { Ring { ..self, age: @age + 1 } }

// How many more ticks will leave the straw where it is. This is negative once it has moved.
pub fn Ring.open_ticks_left(self) -> Int {
  (if @is_refought { refought_open_ticks } else { open_ticks }) - @age
}

pub fn Ring.is_closing(self) -> Bool {
  claim result == (@ms_fought() > @ms_open())

  @open_ticks_left() < 0
}

pub fn Ring.radius(self) -> Int {
  claim result == max(2275 - 5 * max(@ms_fought() - @ms_open(), 0) / 20, 0)

  if @is_closing() { max(full_radius + @open_ticks_left() * closing_speed, 0) } else { full_radius }
}

// Exactly on the straw is in, but a ring that has closed to nothing holds nobody.
pub fn Ring.holds(self, position: Int) -> Bool { @radius() > 0 and position.abs() <= @radius() }

// How far from the centre there's room to part two bodies. It's negative in the smallest rings.
pub fn Ring.room(self) -> Int {
  claim result == if @ms_fought() > @ms_open() { @radius() - 250 } else { 2275 }

  if @is_closing() { @radius() - closing_margin } else { @radius() }
}
