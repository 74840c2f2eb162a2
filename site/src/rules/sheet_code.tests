import ./conduction { conduct }
import ./examples { examples }
import ./rhythm { Impulse, Rhythm }
import ./trace { waves }

fn code_of(rhythm: Rhythm) -> Text { coded_trace(conduct(rhythm)).code }

// These get printed, so they mustn't change.
pub const example_codes: List<Text> = [
  "ZRS-M6X", "74Y-576", "HWE-NWZ", "3CS-FJ9", "VHA-NF5", "6CD-R67", "5UT-WSK", "DDA-BDG", "KNX-VHZ",
  "GSC-Q3S", "C2Q-RA3", "K8X-Z2R", "PZT-DNZ", "7NC-RSX",
]

expect examples.map(it => code_of(it)) == example_codes and Set.of(example_codes).size == 14

test "the title and the note don't change the code" (rhythm: Rhythm) {
  set_time_limit(120s)
  expect code_of(rhythm) == code_of(Rhythm { ..rhythm, title: "", note: "" })
}

test "nor does an impulse that stalls unseen, or a wave that lies past the strip's end" {
  expect code_of(Rhythm { impulses: [Impulse { tier: :junction, at: 1000 }] }) == code_of(Rhythm {})

  // The strip ends during this beat's QRS, so its T wave isn't drawn.
  var late = Rhythm { impulses: [Impulse { tier: :ventricles, at: 5990 }] }
  late.tracks.atria.wait = 1000
  var trimmed = copy late
  trimmed.impulses[0].trims.ventricles.recovery = 500
  expect waves(conduct(trimmed)) != waves(conduct(late)) and code_of(trimmed) == code_of(late)
}

test "traces that barely differ have different codes, which use every symbol in every place" {
  set_time_limit(120s)
  var rhythm = Rhythm { impulses: [Impulse { tier: :ventricles, at: 0 }] }
  rhythm.tracks.atria.has_pacemaker = false
  codes = List.filled_by(400, at => {
    rhythm.impulses[0].at = at
    code_of(rhythm)
  })

  expect Set.of(codes).size == 400
  for place in [0, 1, 2, 4, 5, 6] { expect Set.of(codes.map(it => it[place])).size == 31 }
}
