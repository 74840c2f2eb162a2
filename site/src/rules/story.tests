import ./conduction { conduct }
import ./journeys { find_journeys }
import ./rhythm { Gate, Impulse, Rhythm }

// What's said of one impulse that's placed in a healthy heart.
fn told(tier: Tier, at: rhythm.Time, gate: Gate = :both_ways) -> (Outcome, List<Tier>, Text) {
  timeline = conduct(Rhythm { gate, impulses: [Impulse { tier, at }] })
  journeys = find_journeys(timeline)
  journey = journeys.first_where(it => it.id == :placed(0)) else panic("it has no journey")
  (outcome(journey), resets(timeline, journey), story(timeline, journeys, journey))
}

test "an impulse that passes resets every pacemaker" {
  expect told(:atria, 100)
    == (:passes, [:atria, :junction, :ventricles], "Travels down to the lower chambers.")
  expect told(:junction, 100).2 == "Travels both up and down from the junction."
  expect told(:ventricles, 100).2
    == "Spreads through the lower chambers, and climbs to the upper ones."
}

test "a stall names the impulse that's in the way, and resets nothing beyond it" {
  expect told(:atria, 1900)
    == (
      :stalls,
      [:atria],
      "Crosses the upper chambers. Stalls at the junction, 80 ms before recovery from impulse 2 ends.",
    )
  expect told(:atria, 1000)
    == (:stalls, [], "Stalls at the upper chambers, 40 ms before recovery from impulse 1 ends.")
  expect told(:atria, 100, gate: :closed).2
    == "Crosses the upper chambers. Stalls at the gate, which is shut on the way down."
}

test "an impulse from the junction may pass just one way" {
  expect told(:junction, 100, gate: :down_only)
    == (
      :one_way,
      [:junction, :ventricles],
      "Travels down to the lower chambers. Stalls at the gate, which is shut on the way up.",
    )
  expect told(:junction, 900).0 == :stalls
}

test "an impulse that's cut off by the end of the strip isn't said to stall" {
  expect told(:atria, 5950)
    == (:unfinished, [:atria], "Crosses the upper chambers. The strip ends before it gets further.")
}

test "a backup beat says how long it waited, and doesn't reset its own pacemaker" {
  timeline = conduct(Rhythm { gate: :closed, impulses: [Impulse { tier: :junction, at: 100 }] })
  journeys = find_journeys(timeline)
  expect journeys[2].at == 1500 and resets(timeline, journeys[2]) == [:ventricles]
  expect story(timeline, journeys, journeys[2])
    .starts_with("Fires after 1400 ms with no activation of the junction.")
}

test "a trim is mentioned, and isn't mistaken for a lack of rest" {
  var impulse = Impulse { tier: :atria, at: 100 }
  impulse.trims.junction.delay = 200
  impulse.trims.ventricles.recovery = 500
  timeline = conduct(Rhythm { impulses: [impulse] })
  journeys = find_journeys(timeline)
  expect story(timeline, journeys, journeys[0])
    == "Travels down to the lower chambers. Its AV delay is trimmed to 200 ms. Its V recovery is trimmed to 500 ms."
}

test "every impulse has something said of it" (rhythm: Rhythm) {
  timeline = conduct(rhythm)
  journeys = find_journeys(timeline)
  for journey in journeys { expect not story(timeline, journeys, journey).is_empty() }
}
