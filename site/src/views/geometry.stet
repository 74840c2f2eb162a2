// Where things go on the ladder. Across is time, and down is pixels at the ladder's usual height.
import ../rules/rhythm { Tier }

pub const ladder_height = 232

pub data Band { top: Int, bottom: Int }

pub table band(tier: Tier) -> Band {
  :atria      => Band { top: 20, bottom: 74 }
  :junction   => Band { top: 74, bottom: 158 }
  :ventricles => Band { top: 158, bottom: 212 }
}

pub fn Band.middle(self) -> Int { (@top + @bottom) / 2 }

// Where an impulse that began in `first` comes into `tier`, or starts in it.
pub fn entrance(first: Tier, tier: Tier) -> Int {
  if first == :junction and tier == :junction { return band(tier).middle() }
  if first == :ventricles or Int(tier) < Int(first) { band(tier).bottom } else { band(tier).top }
}

// Where it leaves that tier. One that starts in the junction goes both ways.
pub fn exits(first: Tier, tier: Tier) -> List<Int> {
  Band { top, bottom } = band(tier)
  [bottom, top].filter(edge => edge != entrance(first, tier))
}

// These give percentages, so that a drawing fits any width without stretching its text.
pub fn across(time: Int, length: Int) -> F64 { (100.0 * F64(time) / F64(length)).round_to(3) }
pub fn down(pixels: Int) -> F64 { (100.0 * F64(pixels) / F64(ladder_height)).round_to(3) }

// The time and the tier under a pointer, for an event of an element that covers the ladder.
pub fn time_under(event: PointerEvent, length: Int) -> Int {
  (event.x * F64(length) / event.width).round().to_int_clamped(-length, 2 * length)
}

pub fn tier_under(event: PointerEvent) -> Tier {
  y = event.y * F64(ladder_height) / event.height
  Tier.all.first_where(tier => y < F64(band(tier).bottom)) else :ventricles
}
