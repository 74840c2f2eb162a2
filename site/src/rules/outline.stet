// The trace as a line on its paper. One unit across is a millisecond, and down is from the paper's
// top. The squares are the usual ones: a small square is 40 ms wide and 0.1 mV high.
//
// A sheet's code is a hash of this line's text. So any change to that text, even one that looks the
// same when it's drawn, gives new codes, and sheets already printed no longer match their cards.
import ./timeline { Timeline }
import ./trace { samples, waves }

pub const paper_height = 1000
pub const small_square = 40
const baseline = 660.0

fn height_of(microvolts: F64) -> F64 { baseline - microvolts * F64(small_square) / 100.0 }

// The line's points, as in "0,660 800,660". Those inside a level stretch are dropped, since they
// add nothing to the picture, and there would otherwise be one to draw for every millisecond.
// Dropping more or fewer would change the codes that are already printed.
pub fn outline(timeline: Timeline) -> Text {
  heights = samples(waves(timeline), timeline.rhythm.length.ms)
    .map(microvolts => height_of(microvolts).round().to_int_clamped())
  var points = List<Text>()
  for i, height in heights {
    is_level = 0 < i < heights.size - 1 and heights[i - 1] == height == heights[i + 1]
    if not is_level { points.push("{i},{height}") }
  }

  points.join(" ")
}
