// One wrestler's body: where he stands, and how he leans.
//
// Everything is measured in the direction of his opponent, so nothing here knows left from right.
// Distances are in millimetres.
import ./action { Action }
import ./clash { Strike }
import ./ring { Ring }

// The distance between two wrestlers' centres when they stand chest to chest.
pub const contact_gap = 900

// A wrestler falls when he leans this far, either way.
pub const falling_lean = 1000

// Within this distance of the edge, a wrestler can dig his heels into the straw.
const straw_grip = 350

const starting_position = -1050
const charge_speed = 60
const walk_speed = 14
const top_speed = 100

// A brace leans into the shove that it expects, which is what leaves it open to a pull.
const braced_lean = 300

pub type Blow = made(Strike) | taken(Strike)

pub data Wrestler {
  // 0 is the middle of the ring, and the straw behind him is at minus its radius.
  position: Int = starting_position,
  lean: Int = 0,
  // The distance and the lean that blows have given him, and that he has yet to go through.
  slide: Int = 0,
  sway: Int = 0,
  action: Action = Action.charge(),
  // Whether his latest stumble has carried him past his opponent.
  has_run_past: Bool = false,
  // The latest blow that sent him each way. These are only for the commentary and the picture.
  forward_blow: Blow? = none,
  backward_blow: Blow? = none,
  // Whether his latest tick of sliding and footwork took him further from the centre.
  has_moved_outward: Bool = false,
}

pub fn gap(one: Wrestler, other: Wrestler) -> Int { -(one.position + other.position) }

pub fn Wrestler.is_out(self, ring: Ring) -> Bool { not ring.holds(@position) }

pub fn Wrestler.has_fallen(self) -> Bool { @lean.abs() >= falling_lean }

pub fn Wrestler.has_lost(self, ring: Ring) -> Bool { @is_out(ring) or @has_fallen() }

pub fn Wrestler.has_heels_on_straw(self, ring: Ring) -> Bool {
  claim result == (@position + ring.radius() <= 350)

  @position <= straw_grip - ring.radius()
}

pub fn Wrestler.jolted(self, slide: Int, sway: Int) -> Wrestler {
  Wrestler { ..self, slide: @slide + slide, sway: @sway + sway }
}

// The same body, measured the other way, for when his opponent is suddenly behind him.
pub fn Wrestler.turned(self) -> Wrestler {
  Wrestler {
    ..self,
    position: -@position,
    lean: -@lean,
    slide: -@slide,
    sway: -@sway,
    has_run_past: not @has_run_past,
    forward_blow: @backward_blow,
    backward_blow: @forward_blow,
  }
}

pub fn Wrestler.has_back_turned(self) -> Bool { @has_run_past and @action.stance is :stumble }

// The same body, measured the way that he's looking, which for a stumbler is the way that he runs.
pub fn Wrestler.as_he_faces(self) -> Wrestler {
  if @has_back_turned() { @turned() } else { self }
}

// One tick of sliding, swaying and finding his feet, with the opponent `distance` away.
pub fn Wrestler.moved(self, distance: Int) -> Wrestler {
  // Nobody falls by his own effort, however long he braces.
  claim if @sway == 0 and @lean.abs() < falling_lean { result.lean.abs() < falling_lean }

  slid = one_tick_of(@slide).clamp(-top_speed, top_speed)
  swayed = one_tick_of(@sway)
  position = @position + slid + @footwork(distance)
  Wrestler {
    ..self,
    position,
    has_moved_outward: position.abs() > @position.abs(),
    slide: @slide - slid,
    lean: @lean + swayed + @righting(),
    sway: @sway - swayed,
  }
}

// A blow acts quickly at first and then dies away.
fn one_tick_of(remaining: Int) -> Int { remaining / 7 + remaining.sign() }

// Nobody has a key for walking: a wrestler closes in by himself when he's free or about to attack,
// unless he's being driven back.
fn Wrestler.footwork(self, distance: Int) -> Int {
  match @action.stance {
    :charge => charge_speed
    :ready | :windup(:shove | :pull) if @slide >= 0 =>
      ((distance - contact_gap) / 2).clamp(0, walk_speed)
    else => 0
  }
}

// How much his lean changes by his own effort. Standing still restores it far faster than moving.
fn Wrestler.righting(self) -> Int {
  match @action.stance {
    :ready => (-@lean).clamp(-10, 10)
    :active(:brace) => (braced_lean - @lean).clamp(-3, 20)
    else => (-@lean).clamp(-3, 3)
  }
}

// Two bodies can't share the same ground, so each gives way by half of any overlap, and a man who
// has room gives what the other can't. A wrestler who's stumbling goes past the other, and not
// into him.
pub fn Wrestler.kept_apart(self, other: Wrestler, ring: Ring) -> Wrestler {
  if @action.stance is :stumble or other.action.stance is :stumble { return self }

  needed = (contact_gap - gap(self, other)).clamp(0, 2 * top_speed)
  share = max(needed / 2, needed - other.room_behind(ring))
  Wrestler { ..self, position: @position - min(share, @room_behind(ring)) }
}

// How much ground he can give and still stop where there's room. A man who's out stays where he is.
fn Wrestler.room_behind(self, ring: Ring) -> Int {
  if @is_out(ring) { 0 } else { max(ring.room() + @position + min(@slide, 0), 0) }
}
