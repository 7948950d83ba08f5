// A shove leaves a man winded for a while, which is what keeps a held shove from winning.

// This outlasts a stumble, so that a shove that's queued behind another is always a winded one.
const winded_ticks = 60

pub type Breath {
  // How many ticks it will be until he has his breath back.
  wait: Size = 0,
  // How many shoves he has made since he last had it.
  pub readonly shoves: Size = 0,
}

pub fn Breath.new() -> Breath { Breath {} }

pub fn Breath.is_winded(self) -> Bool { @wait > 0 }

pub fn Breath.after_shove(self) -> Breath { Breath { wait: winded_ticks, shoves: @shoves + 1 } }

// His breath one tick later.
pub fn Breath.advanced(self) -> Breath {
  if @wait > 1 { Breath { ..self, wait: @wait - 1 } } else { Breath {} }
}
