// The code that pairs a worksheet with its answers and its card in the library. A change here, or
// to the line that outline.stet gives, means that sheets already printed no longer match their
// cards.
import fnv
import ./outline { outline }
import ./timeline { Timeline }

const symbols = "23456789ABCDEFGHJKMNPQRSTUVWXYZ"

// A card shows both, so the line comes with its code and needn't be worked out again.
pub data CodedTrace { line: Text, code: Text }

pub fn coded_trace(timeline: Timeline) -> CodedTrace {
  line = outline(timeline)
  CodedTrace { code: sheet_code(line), line }
}

spec fn survives_copying(symbol: u8) -> Bool {
  symbol is 'A'..='Z' | '0'..='9' and symbol is not '0' | 'O' | '1' | 'I' | 'L'
}

// `line` is the trace as it's drawn, from the start of the strip to its end. A worksheet shows that
// anyway, so the code gives nothing away, as one made from the rhythm or its waves would.
pub fn sheet_code(line: Str) -> Text {
  claim never panics
  claim result.size == 7 and result[3] == '-'
  claim every i in 0..7 { i == 3 or survives_copying(result[i]) }

  var rest = fnv.hash_64(line.bytes), code = ""
  for place in 0..7 {
    if place == 3 {
      code.push('-')
    } else {
      code.push(symbols[Int(rest % 31)])
      rest /= 31
    }
  }

  code
}
