import ./cases { double_response, fastest_circuit, tachycardia, with_pathway }
import ./conduction { conduct }
import ./journeys { find_journeys }
import ./rhythm { Gate, Impulse, Rhythm }

// What's said of one impulse that's placed in a healthy heart.
fn told(tier: Tier, at: rhythm.Time, gate: Gate = :both_ways) -> (Outcome, List<Tier>, Text) {
  row(Rhythm { gate, impulses: [Impulse { tier, at }] }, at)
}

// What's said of the impulse that begins at this time.
fn row(rhythm: Rhythm, at: Int) -> (Outcome, List<Tier>, Text) {
  timeline = conduct(rhythm)
  journeys = find_journeys(timeline)
  journey = journeys.first_where(it => it.at == at) else panic("it has no journey")
  (outcome(timeline, journey), resets(timeline, journey), story(timeline, journeys, journey))
}

test "an impulse that passes resets every pacemaker" {
  expect told(:atria, 100)
    == (:passes, [:atria, :junction, :ventricles], "Travels down to the lower chambers.")
  expect told(:junction, 100).2 == "Travels both up and down from the junction."
  expect told(:ventricles, 100).2
    == "Spreads through the lower chambers, and climbs to the upper ones."
}

test "a stall names the impulse that's in the way, and resets nothing beyond it" {
  expect told(:atria, 1900)
    == (
      :stalls,
      [:atria],
      "Crosses the upper chambers. Stalls at the junction, 80 ms before recovery from impulse 2 ends.",
    )
  expect told(:atria, 1000)
    == (:stalls, [], "Stalls at the upper chambers, 40 ms before recovery from impulse 1 ends.")
  expect told(:atria, 100, gate: :closed).2
    == "Crosses the upper chambers. Stalls at the gate, which is shut on the way down."
}

test "an impulse from the junction may pass just one way" {
  expect told(:junction, 100, gate: :down_only)
    == (
      :one_way,
      [:junction, :ventricles],
      "Travels down to the lower chambers. Stalls at the gate, which is shut on the way up.",
    )
  expect told(:junction, 900).0 == :stalls
}

test "an impulse that's cut off by the end of the strip isn't said to stall" {
  expect told(:atria, 5950)
    == (:unfinished, [:atria], "Crosses the upper chambers. The strip ends before it gets further.")
}

test "a backup beat says how long it waited, and doesn't reset its own pacemaker" {
  timeline = conduct(Rhythm { gate: :closed, impulses: [Impulse { tier: :junction, at: 100 }] })
  journeys = find_journeys(timeline)
  expect journeys[2].at == 1500 and resets(timeline, journeys[2]) == [:ventricles]
  expect story(timeline, journeys, journeys[2])
    .starts_with("Fires after 1400 ms with no activation of the junction.")
}

test "a trim is mentioned, and isn't mistaken for a lack of rest" {
  var impulse = Impulse { tier: :atria, at: 100 }
  impulse.trims.junction.delay = 200
  impulse.trims.ventricles.recovery = 500
  timeline = conduct(Rhythm { impulses: [impulse] })
  journeys = find_journeys(timeline)
  expect story(timeline, journeys, journeys[0])
    == "Travels down to the lower chambers. Its AV delay is trimmed to 200 ms. Its V recovery is trimmed to 500 ms."
}

test "every impulse has something said of it" (rhythm: Rhythm) {
  timeline = conduct(rhythm)
  journeys = find_journeys(timeline)
  for journey in journeys { expect not story(timeline, journeys, journey).is_empty() }
}

test "an impulse passes by either route, and its row says if it took the pathway" {
  var rhythm = with_pathway(:both_ways)
  for at in 800..6000 by 800 {
    expect row(rhythm, at)
      == (
        :passes,
        [:junction, :ventricles],
        "Crosses the upper chambers and enters the junction. Takes the pathway down to the lower chambers. Stalls at the lower chambers, coming from the junction, 380 ms before recovery from this same impulse ends. Stalls at the junction, coming from the lower chambers, 200 ms before recovery from this same impulse ends.",
      )
  }

  expect row(Rhythm { ..rhythm, gate: :closed }, 800).2
    == "Crosses the upper chambers. Takes the pathway down to the lower chambers, and on into the junction. Stalls at the gate, which is shut on the way down. Stalls at the gate, which is shut on the way up."

  rhythm.pathway.ways = :up_only
  rhythm.tracks.atria.recovery = 200
  expect row(rhythm, 800)
    == (
      :passes,
      [:junction, :ventricles],
      "Travels down to the lower chambers. Takes the pathway up, but doesn't activate the upper chambers that way. Stalls at the upper chambers, coming from the pathway, 10 ms before recovery from this same impulse ends.",
    )
  expect row(tachycardia(early: [1970]), 1970).0 == :passes
}

test "a sinus beat that comes back once re-enters, and resets its own pacemaker" {
  expect row(with_pathway(:up_only), 800)
    == (
      :re_enters,
      [:atria, :junction, :ventricles],
      "Goes round, down the junction and up the pathway. Activates the upper chambers twice and the lower chambers once. At 1150 ms it stalls at the junction, coming from the upper chambers, 110 ms before recovery from this same impulse ends.",
    )
}

test "a tachycardia's row gives its route, its counts and its end, and doesn't list its laps" {
  var rhythm = tachycardia(early: [1950, 3750])
  expect row(rhythm, 1950).2
    == "Goes round, down the junction and up the pathway. Activates the upper chambers 5 times and the lower chambers 5 times. At 3845 ms it stalls at the upper chambers, coming from the pathway, 145 ms before recovery from impulse 4 ends. Its other branch stalls at the pathway, coming from the upper chambers, 20 ms before recovery from impulse 2 ends. Loses up to 92 ms in the junction, for lack of rest."
  expect row(rhythm, 3750)
    == (
      :stalls,
      [:atria],
      "Crosses the upper chambers. Stalls at the junction, 65 ms before recovery from impulse 3 ends. Stalls at the pathway, 355 ms before recovery from impulse 3 ends.",
    )
  expect row(fastest_circuit(), 800).2
    == "Goes round, down the junction and up the pathway. Activates the upper chambers 115 times and the lower chambers 115 times. It's still circling when the strip ends."

  // The first crossing's shorter delay isn't taken for a lack of rest in the later ones.
  rhythm = fastest_circuit()
  rhythm.impulses = [Impulse { tier: :atria, at: 100 }]
  rhythm.tracks.junction.delay = 60
  rhythm.impulses[0].trims.junction.delay = 20
  expect row(rhythm, 100).2
    .ends_with("strip ends. Its AV delay is trimmed to 20 ms for its first crossing.")
}

test "an impulse can go round the other way, and its slow QRS isn't taken for a lack of rest" {
  var rhythm = with_pathway(:down_only)
  rhythm.impulses = [Impulse { tier: :ventricles, at: 100 }]
  rhythm.tracks.ventricles.recovery = 100
  expect row(rhythm, 100).2
    == "Goes round, down the pathway and up the junction. Activates the upper chambers once and the lower chambers twice. At 590 ms it stalls at the junction, coming from the lower chambers, 40 ms before recovery from this same impulse ends."
}

test "two branches that each reach the lower chambers aren't re-entry" {
  (result, _, words) = row(double_response(), 800)
  expect result == :passes
  expect words.contains("Activates the upper chambers once and the lower chambers twice.")
}

test "an impulse that the strip cuts off isn't said to stall, though one branch of it has" {
  var rhythm = with_pathway(:both_ways)
  rhythm.tracks.junction.recovery = 160
  rhythm.impulses = [Impulse { tier: :atria, at: 5900 }]
  expect row(rhythm, 5900).0 == :unfinished
    and row(rhythm, 5900).2.contains("Stalls at the pathway")
}

test "a circuit is said to go on just if it reaches the end of the strip" (rhythm: Rhythm) {
  timeline = conduct(rhythm)
  journeys = find_journeys(timeline)
  for journey in journeys.filter(it => it.re_enters()) {
    words = story(timeline, journeys, journey)
    reaches_end = journey.activations.any(it => it.crossed >= rhythm.length.ms)
    expect words.contains("still circling") == reaches_end
    expect words.contains("ms it stalls") != reaches_end
  }
}
