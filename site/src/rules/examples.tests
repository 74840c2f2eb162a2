// Each example has to show what its title and its note say.
import ./cases { activated, tachycardia, with_pathway }
import ./conduction { conduct }
import ./journeys { Journey, find_journeys }

// A letter for each impulse's tier, which is a capital if it made the lower chambers beat.
fn pattern(rhythm: Rhythm) -> Text {
  letters = find_journeys(conduct(rhythm)).map(journey => {
    letter = ["a", "j", "v"][Int(journey.tier)]
    if journey.activation_of(:ventricles) is none { "{letter}" } else { letter.upper_ascii() }
  })

  letters.join("")
}

fn pr_intervals(rhythm: Rhythm) -> List<Int> {
  find_journeys(conduct(rhythm)).filter_map(Journey.pr_interval)
}

expect pattern(early_beats()) == "AAAAAVaA"
expect activated(early_beats(), :atria) == [800, 1600, 2120, 2920, 3720, 4520, 5320]
expect pattern(sinus_rhythm()) == "AAAAAAA"
expect pr_intervals(first_degree_block()) == List.filled(6, 320)
expect pattern(wenckebach()) == "AAAaAAAaAAa"
expect pr_intervals(wenckebach())[..4] == [180, 312, 391, 180]
expect pattern(mobitz_two()) == "AAAaAAAaA"
expect pr_intervals(mobitz_two()) == List.filled(7, 160)
expect pattern(complete_block()) == "aaJaaJaaJaaJaaaJ"
expect activated(blocked_early_beat(), :atria)[2..5] == [2400, 2740, 3540]
expect pattern(blocked_early_beat()) == "AAAaAAAa"
expect pattern(bigeminy()) == "AVaAVaAVaA"
expect pattern(sinus_arrest()) == "AAAJJ"
expect activated(sinus_arrest(), :atria)[3..] == [3560, 4960]
expect pattern(flutter()) == "Aaaa".repeat(7) + "a"
expect pattern(ventricular_run()) == "AAVaVVaVVaAA"
expect Rhythm { ..pre_excitation(), title: "", note: "" } == with_pathway(:both_ways)
expect pr_intervals(pre_excitation()) == List.filled(7, 110)
expect Rhythm { ..re_entry(), title: "", note: "" } == tachycardia(early: [1950, 3750])
expect pattern(re_entry()) == "AAAaAA" and activated(re_entry(), :ventricles).size == 2 + 5 + 2

test "in fibrillation, most waves stall and the beats are irregular" {
  beats = activated(fibrillation(), :ventricles)
  gaps = List.filled_by(beats.size - 1, i => beats[i + 1] - beats[i])
  expect beats.size * 2 < fibrillation().impulses.size
  expect Set.of(gaps).size >= 6
  expect (gaps.max() else 0) - (gaps.min() else 0) >= 400
}
