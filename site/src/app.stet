import ./rules/conduction { conduct }
import ./rules/examples
import ./rules/journeys { journeys }
import ./views/ladder { Ladder }
import ./views/paper { Paper }
import ./views/strip

live timeline = conduct(examples.early_beats())

view Page() {
  live length = @timeline.rhythm.length.ms

  <main class="flow">
    <h1>{@timeline.rhythm.title}</h1>
    <div>
      <strip.Row>
        view label() { "Lead II" }
        <strip.Seconds length={@length}/>
        <Paper timeline={@timeline}/>
      </strip.Row>
      <strip.Row>
        view label() { <strip.TierNames/> }
        <Ladder journeys={journeys(@timeline)} length={@length}/>
      </strip.Row>
    </div>
  </main>
}
