// A look back through the night: which minute is shown, and how that moves.

// `last` is the latest minute that can be shown.
pub type LookBack { pub readonly minute: Size, pub readonly last: Size } where minute <= last

pub fn LookBack.new(last: Size) -> LookBack { LookBack { minute: last, last } }

// It stops at the ends.
pub fn LookBack.step(edit self, count: Int) { @minute = (@minute + count).clamp(0, @last) }
