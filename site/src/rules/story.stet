// Says in words what became of each impulse, and why.
import ./conduction { goes_on }
import ./edits { delay_of }
import ./journeys { Journey }
import ./rhythm { Pause, Tier, Tissue, tier_of }
import ./timeline { Activation, Stall, Timeline, detour }

pub table Outcome | label: Str {
  passes          | "Passes"
  re_enters       | "Re-enters"
  one_way         | "Passes one way"
  stalls_upward   | "Stalls going up"
  stalls          | "Stalls"
  unfinished      | "Strip ends"
}

const chambers = [Tissue.atria, :ventricles]

pub fn outcome(timeline: Timeline, journey: Journey) -> Outcome {
  if journey.re_enters() { return :re_enters }
  reached = chambers.count(it => journey.count_of(it) > 0)
  if reached == 2 { return :passes }
  is_cut_off =
    journey.activations.any(it => it.crossed >= timeline.rhythm.length.ms and goes_on(timeline, it))
  if is_cut_off { return :unfinished }
  if journey.tier == :atria or journey.origin is none { return :stalls }
  if journey.tier == :ventricles { return :stalls_upward }

  // An impulse that starts in the junction has two ways to go.
  if reached == 1 { :one_way } else { :stalls }
}

// The tiers whose pacemakers had to start waiting again because of this impulse.
pub fn resets(timeline: Timeline, journey: Journey) -> List<Tier> {
  Tier.all.filter(
    tier => timeline.rhythm.tracks.of(tier).has_pacemaker
      and journey.activations.any(it => it.tissue == tier.tissue and it.source != :pacemaker)
  )
}

// `journeys` has all of the timeline's, so that one can be named by its number.
pub fn story(timeline: Timeline, journeys: [Journey], journey: Journey) -> Text {
  var sentences = List<Text>()
  if beginning(timeline, journey) is some(sentence) { sentences.push(sentence) }
  if journey.re_enters() {
    sentences.append(circuit(timeline, journeys, journey))
    sentences.append(timings(timeline, journey))
    return sentences.join(" ")
  }

  if travel(timeline, journey) is some(sentence) { sentences.push(sentence) }
  for it in journey.activations {
    if it.tissue == :pathway { sentences.push(shortcut(timeline, journey, it)) }
  }

  if chambers.any(it => journey.count_of(it) > 1) { sentences.push(tally(journey)) }
  sentences.append(timings(timeline, journey))
  for stall in journey.stalls {
    sentences.push("Stalls {why_stalled(timeline, journeys, journey, stall)}.")
  }

  if outcome(timeline, journey) == :unfinished {
    sentences.push("The strip ends before it gets further.")
  }

  sentences.join(" ")
}

pub fn describe_pause(pause: Pause) -> Text {
  "The pacemaker of {pause.tier.place} is paused from {pause.from} to {pause.to} ms."
}

// The sinus node's firing needs no explaining, but a lower pacemaker's does.
fn beginning(timeline: Timeline, journey: Journey) -> Text? {
  if journey.id is :placed(_) or journey.tier == :atria { return none }
  before = timeline.activations.last_where(
    it => it.tissue == journey.tier.tissue and it.start < journey.at
  )
  "Fires after {journey.at - (before?.start else 0)} ms with no activation of {journey.tier.place}."
}

// Its route, how often it went round and what stopped it. Two branches can't get past each other,
// so only one goes round, and the last activations are that one's.
fn circuit(timeline: Timeline, journeys: [Journey], journey: Journey) -> List<Text> {
  last = journey.activations.last() else panic("a circuit has no activation")
  crossing = journey.activations.last_where(it => it.tissue == :pathway)
    else panic("a circuit has missed the pathway")
  route = if timeline.came_from(crossing.source) == :atria {
    "down the pathway and up the junction"
  } else {
    "down the junction and up the pathway"
  }

  ending = match journey.stalls.first_where(it => it.arrival.at == last.crossed) {
    some(stall) =>
      "At {last.crossed} ms it stalls {why_stalled(timeline, journeys, journey, stall)}."
    none => "It's still circling when the strip ends."
  }

  others = journey.stalls
    .filter(it => it.arrival.at != last.crossed)
    .map(it => "Its other branch stalls {why_stalled(timeline, journeys, journey, it)}.")
  ["Goes round, {route}.", tally(journey), ending] + others
}

fn tally(journey: Journey) -> Text {
  counts = chambers.map(it => match journey.count_of(it) {
    1 => "{it.place()} once"
    2 => "{it.place()} twice"
    count => "{it.place()} {count} times"
  })

  "Activates {counts.join(" and ")}."
}

// What came of one crossing of the pathway, by an impulse that doesn't re-enter.
fn shortcut(timeline: Timeline, journey: Journey, crossing: Activation) -> Text {
  is_down = timeline.came_from(crossing.source) == :atria
  (way, goal) = if is_down { ("down", Tissue.ventricles) } else { ("up", Tissue.atria) }
  if not has_passed(timeline, journey, :pathway, goal) {
    return "Takes the pathway {way}, but doesn't activate {goal.place()} that way."
  }

  further = if has_passed(timeline, journey, goal, :junction) {
    ", and on into the junction"
  } else {
    ""
  }

  "Takes the pathway {way} to {goal.place()}{further}."
}

fn has_passed(timeline: Timeline, journey: Journey, from: Tissue, to: Tissue) -> Bool {
  journey.activations.any(it => it.tissue == to and timeline.came_from(it.source) == from)
}

// How far it got without the pathway.
fn travel(timeline: Timeline, journey: Journey) -> Text? {
  reached = Tier.all.map(tier => {
    if tier == journey.tier { return journey.origin is not none }
    from = if tier == :junction { journey.tier.tissue } else { Tissue.junction }
    has_passed(timeline, journey, from, tier.tissue)
  })

  describe_travel(journey.tier, reached[0], reached[1], reached[2]).map(sentence => "{sentence}")
}

table describe_travel(first: Tier, atria: Bool, junction: Bool, ventricles: Bool) -> Str? {
  :atria      | true  | true  | true  => "Travels down to the lower chambers."
  :atria      | true  | true  | false => "Crosses the upper chambers and enters the junction."
  :atria      | true  | false | _     => "Crosses the upper chambers."
  :junction   | true  | true  | true  => "Travels both up and down from the junction."
  :junction   | false | true  | true  => "Travels down to the lower chambers."
  :junction   | true  | true  | false => "Travels up to the upper chambers."
  :junction   | false | true  | false => "Activates the junction."
  :ventricles | true  | true  | true  => "Spreads through the lower chambers, and climbs to the upper ones."
  :ventricles | false | true  | true  => "Spreads through the lower chambers, and climbs into the junction."
  :ventricles | _     | false | true  => "Spreads through the lower chambers."
  _           | _     | _     | _     => none
}

// Where its crossings depart from the tracks' settings, said once for each track.
fn timings(timeline: Timeline, journey: Journey) -> List<Text> {
  var sentences = List<Text>()
  for first in journey.first_crossings() {
    tier = tier_of(first.tissue) else continue
    sentences.append(trims(timeline, journey, tier))
    losses = journey.activations
      .filter(it => it.tissue == first.tissue)
      .map(it => slowed_by(timeline, journey, tier, it))
    most = losses.max() else continue
    if most > 0 {
      amount = if losses.min() == most { "{most}" } else { "up to {most}" }
      sentences.push("Loses {amount} ms in {tier.place}, for lack of rest.")
    }
  }

  sentences
}

// A printout lists the tracks' settings, so it has to say where an impulse departs from them.
fn trims(timeline: Timeline, journey: Journey, tier: Tier) -> List<Text> {
  :placed(index) = journey.id else return []
  trim = timeline.rhythm.impulses[index].trims.of(tier)
  scope = if journey.count_of(tier.tissue) > 1 { " for its first crossing" } else { "" }
  var sentences = List<Text>()
  if trim.delay is some(ms) {
    sentences.push("Its {tier.letters} delay is trimmed to {ms} ms{scope}.")
  }

  if trim.recovery is some(ms) {
    sentences.push("Its {tier.letters} recovery is trimmed to {ms} ms{scope}.")
  }

  sentences
}

fn slowed_by(timeline: Timeline, journey: Journey, tier: Tier, activation: Activation) -> Int {
  delay = if journey.repeats(activation) {
    timeline.rhythm.tracks.of(tier).delay
  } else {
    delay_of(timeline.rhythm, journey.id, tier)
  }

  muscle = detour(tier.tissue, timeline.came_from(activation.source))
  activation.crossed - activation.start - muscle - delay
}

// Completes a sentence after "stalls". An impulse that has taken the pathway could have come from
// either side, so then it says which.
fn why_stalled(timeline: Timeline, journeys: [Journey], journey: Journey, stall: Stall) -> Text {
  (tissue, at) = (stall.arrival.tissue, stall.arrival.at)
  :recovering(index) = stall.obstacle else {
    return "at the gate, which is shut on the way {if tissue == :atria { "up" } else { "down" }}"
  }

  side = match timeline.came_from(stall.arrival.source) {
    some(from) if journey.count_of(:pathway) > 0 => ", coming from {from.place()}"
    else => ""
  }

  earlier = timeline.activations[index]
  number = journeys.find_where(it => it.origin == earlier.origin)
    else panic("an activation has no journey")
  culprit = if earlier.origin == journey.origin {
    "this same impulse"
  } else {
    "impulse {number + 1}"
  }

  "at {tissue.place()}{side}, {earlier.recovered - at} ms before recovery from {culprit} ends"
}
