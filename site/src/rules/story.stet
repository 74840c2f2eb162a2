// Says in words what became of each impulse, and why.
import ./edits { delay_of }
import ./journeys { Journey }
import ./rhythm { Pause, Tier, tier_of }
import ./timeline { Activation, Stall, Timeline, muscle_delay }

pub table Outcome | label: Str {
  passes          | "Passes"
  one_way         | "Passes one way"
  stalls_upward   | "Stalls going up"
  stalls          | "Stalls"
  unfinished      | "Strip ends"
}

pub fn outcome(journey: Journey) -> Outcome {
  if journey.activations.size == Tier.all.size { return :passes }
  if journey.stalls.is_empty() { return :unfinished }
  if journey.tier == :atria or journey.origin is none { return :stalls }
  if journey.tier == :ventricles { return :stalls_upward }

  // An impulse that starts in the junction has two ways to go.
  if journey.activations.size == 2 { :one_way } else { :stalls }
}

// The tiers whose pacemakers had to start waiting again because of this impulse.
pub fn resets(timeline: Timeline, journey: Journey) -> List<Tier> {
  Tier.all.filter(tier => {
    activation = journey.activation_of(tier.tissue) else return false
    activation.source != :pacemaker and timeline.rhythm.tracks.of(tier).has_pacemaker
  })
}

// `journeys` has all of the timeline's, so that one can be named by its number.
pub fn story(timeline: Timeline, journeys: [Journey], journey: Journey) -> Text {
  var sentences = List<Text>()
  if beginning(timeline, journey) is some(sentence) { sentences.push(sentence) }
  if travel(journey) is some(sentence) { sentences.push(sentence) }
  for activation in journey.activations {
    tier = tier_of(activation.tissue) else continue
    sentences.append(trims(timeline, journey, tier))
    lost = slowed_by(timeline, journey, tier, activation)
    if lost > 0 {
      sentences.push("Loses {lost} ms in {tier.place}, for lack of rest.")
    }
  }

  for stall in journey.stalls { sentences.push(why_stalled(timeline, journeys, stall)) }
  if outcome(journey) == :unfinished { sentences.push("The strip ends before it gets further.") }
  sentences.join(" ")
}

pub fn describe_pause(pause: Pause) -> Text {
  "The pacemaker of {pause.tier.place} is paused from {pause.from} to {pause.to} ms."
}

// The sinus node's firing needs no explaining, but a lower pacemaker's does.
fn beginning(timeline: Timeline, journey: Journey) -> Text? {
  if journey.id is :placed(_) or journey.tier == :atria { return none }
  before = timeline.activations.last_where(
    it => it.tissue == journey.tier.tissue and it.start < journey.at
  )
  "Fires after {journey.at - (before?.start else 0)} ms with no activation of {journey.tier.place}."
}

fn travel(journey: Journey) -> Text? {
  reached = Tier.all.map(tier => journey.activation_of(tier.tissue) is not none)
  describe_travel(journey.tier, reached[0], reached[1], reached[2]).map(sentence => "{sentence}")
}

table describe_travel(first: Tier, atria: Bool, junction: Bool, ventricles: Bool) -> Str? {
  :atria      | true  | true  | true  => "Travels down to the lower chambers."
  :atria      | true  | true  | false => "Crosses the upper chambers and enters the junction."
  :atria      | true  | false | _     => "Crosses the upper chambers."
  :junction   | true  | true  | true  => "Travels both up and down from the junction."
  :junction   | false | true  | true  => "Travels down to the lower chambers."
  :junction   | true  | true  | false => "Travels up to the upper chambers."
  :junction   | false | true  | false => "Activates the junction."
  :ventricles | true  | true  | true  => "Spreads through the lower chambers, and climbs to the upper ones."
  :ventricles | false | true  | true  => "Spreads through the lower chambers, and climbs into the junction."
  :ventricles | _     | false | true  => "Spreads through the lower chambers."
  _           | _     | _     | _     => none
}

// A printout lists the tracks' settings, so it has to say where an impulse departs from them.
fn trims(timeline: Timeline, journey: Journey, tier: Tier) -> List<Text> {
  :placed(index) = journey.id else return []
  trim = timeline.rhythm.impulses[index].trims.of(tier)
  var sentences = List<Text>()
  if trim.delay is some(ms) {
    sentences.push("Its {tier.letters} delay is trimmed to {ms} ms.")
  }

  if trim.recovery is some(ms) {
    sentences.push("Its {tier.letters} recovery is trimmed to {ms} ms.")
  }

  sentences
}

fn slowed_by(timeline: Timeline, journey: Journey, tier: Tier, activation: Activation) -> Int {
  detour = if journey.tier == :ventricles and tier == :ventricles { muscle_delay } else { 0 }

  activation.crossed - activation.start - detour - delay_of(timeline.rhythm, journey.id, tier)
}

fn why_stalled(timeline: Timeline, journeys: [Journey], stall: Stall) -> Text {
  (tissue, at) = (stall.arrival.tissue, stall.arrival.at)
  :recovering(index) = stall.obstacle else {
    return "Stalls at the gate, which is shut on the way {if tissue == :atria { "up" } else { "down" }}."
  }

  earlier = timeline.activations[index]
  culprit = journeys.find_where(it => it.origin == earlier.origin)
    else panic("an activation has no journey")
  "Stalls at {tissue.place()}, {earlier.recovered - at} ms before recovery from impulse {culprit + 1} ends."
}
