// Where things go on the ladder. Across is time, and down is pixels at the ladder's usual height.
import ../rules/rhythm { Tier, Tissue, tier_of }

pub const ladder_height = 232

pub data Band { top: Int, bottom: Int }

pub table band(tier: Tier) -> Band {
  :atria      => Band { top: 20, bottom: 74 }
  :junction   => Band { top: 74, bottom: 158 }
  :ventricles => Band { top: 158, bottom: 212 }
}

pub fn Band.middle(self) -> Int { (@top + @bottom) / 2 }

// The pathway is drawn across the junction's tier.
fn band_of(tissue: Tissue) -> Band { band(tier_of(tissue) else :junction) }

// The pathway's recovery is a narrow bar, so that the junction's shows above and below it.
pub fn recovery_band(tissue: Tissue) -> Band {
  if tissue == :pathway { Band { top: 98, bottom: 106 } } else { band_of(tissue) }
}

// Where an impulse that begins on a track starts.
pub fn starting_point(tier: Tier) -> Int { entrance(tier.tissue, none) }

// Where an impulse comes into some tissue, or starts in it if it came from none.
pub fn entrance(tissue: Tissue, came_from: Tissue?) -> Int {
  if tissue == :junction and came_from is none { return band(:junction).middle() }
  Band { top, bottom } = band_of(tissue)
  if is_downward(tissue, came_from) { top } else { bottom }
}

pub table is_downward(tissue: Tissue, came_from: Tissue?) -> Bool {
  :atria      | none         => true
  :ventricles | some(_)      => true
  _           | some(:atria) => true
  _           | _            => false
}

// Where it leaves that tissue. One that starts in the junction goes both ways.
pub fn exits(tissue: Tissue, came_from: Tissue?) -> List<Int> {
  Band { top, bottom } = band_of(tissue)
  [bottom, top].filter(edge => edge != entrance(tissue, came_from))
}

// These give percentages, so that a drawing fits any width without stretching its text.
pub fn across(time: Int, length: Int) -> F64 { (100.0 * F64(time) / F64(length)).round_to(3) }
pub fn down(pixels: Int) -> F64 { (100.0 * F64(pixels) / F64(ladder_height)).round_to(3) }

// The time and the tier under a pointer, for an event of an element that covers the ladder.
pub fn time_under(event: PointerEvent, length: Int) -> Int {
  (event.x * F64(length) / event.width).round().to_int_clamped(-length, 2 * length)
}

pub fn tier_under(event: PointerEvent) -> Tier {
  y = event.y * F64(ladder_height) / event.height
  Tier.all.first_where(tier => y < F64(band(tier).bottom)) else :ventricles
}
