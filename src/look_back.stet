// A look back through the night: which minute is shown, and how that moves.
import ./report { Blackout }
import ./units { ticks_per_minute }

// `last` is the latest minute that can be shown. The blackouts are all those so far, oldest first.
pub type LookBack {
  pub readonly minute: Size,
  pub readonly last: Size,
  blackouts: Frozen<List<Blackout>>,
} where minute <= last

pub fn LookBack.new(last: Size, take blackouts: List<Blackout>) -> LookBack {
  LookBack { minute: last, last, blackouts: Frozen.of(blackouts) }
}

// It stops at the ends.
pub fn LookBack.step(edit self, count: Int) { @minute = (@minute + count).clamp(0, @last) }

const lead_up_minutes = 20

fn lead_up(blackout: Blackout) -> Size {
  max(blackout.start / ticks_per_minute - lead_up_minutes, 0)
}

pub fn LookBack.to_earlier_lead_up(edit self) {
  @minute = @blackouts.value.map(lead_up).last_where(minute => minute < @minute) else return
}

pub fn LookBack.to_later_lead_up(edit self) {
  @minute = @blackouts.value.map(lead_up).first_where(minute => minute > @minute) else return
}

// The worst blackout is the hospital's first, or else the first of those that cost the most.
pub fn LookBack.to_worst_lead_up(edit self) {
  blackouts = @blackouts.value
  worst = blackouts.first_where(blackout => blackout.town is :hospital)
    else blackouts.max_by(blackout => blackout.town.people * blackout.ticks())
  if worst is some(blackout) { @minute = lead_up(blackout) }
}

// The blackouts whose lead-up is the minute that's shown.
pub fn LookBack.coming(self) -> List<Blackout> {
  @blackouts.value.filter(blackout => lead_up(blackout) == @minute)
}
