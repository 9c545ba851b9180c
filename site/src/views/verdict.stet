// The answer to the day's question: which is the first dog that she couldn't finish?
import ../rules/trouble { checks }
import ../rules/units { Unit }
import ../saving
import ../today
import ./refill_buttons { Suggestion }
import ./stop_plan { PlanMyStops }
import ./wording { Tone, describe_shortfall, describe_trouble, tone_of }

pub view Verdict() {
  live tone = if today.dog_count == 0 { Tone.neutral } else { tone_of(today.first_trouble) }

  // The tabindex keeps the focus here when a plan is used, and its button goes.
  <section class="verdict panel" data-tone={@tone} aria-label="Verdict" tabindex="-1">
    <p class="score">
      <strong class="figure">"{today.safe_count}/{today.dog_count}"</strong>
      <span class="eyebrow">"dogs safe"</span>
    </p>
    <div class="words" role="status">
      if saving.is_unreadable { <Unreadable/> }
      if today.first_skipped is some(visit) and today.first_trouble is some(trouble) {
        finish = if trouble.runs_out { "finish" } else { "safely finish" }
        <h2><em>{visit.stop.name()}</em>" is the first dog you couldn't {finish}"</h2>
        <p>"{describe_trouble(trouble)} {describe_shortfall(checks(today.day.rates, visit))}"</p>
      } else if today.dog_count == 0 {
        <h2>"No dogs are booked yet"</h2>
        <p>
          "Add today's dogs in the order that you'll visit them, and see whether the van will last."
        </p>
      } else {
        <AllSafe/>
      }
    </div>
    if today.first_skipped is not none { <div class="remedies"><Suggestion/><PlanMyStops/></div> }
  </section>
}

view AllSafe() {
  end = today.steps.last()?.after else return

  <h2>"You can finish " <em>"every dog"</em> " and keep your reserve"</h2>
  <p>
    "The round ends with {Unit.litres.show(end.fresh)} of fresh water, "
    "{Unit.litres.show(end.waste)} in the waste tank "
    "and {Unit.watt_hours.show(end.battery)} in the battery."
  </p>
}

view Unreadable() {
  <div class="alert warning">
    "Your saved day couldn't be read, so this is "
    if saving.is_on_sample {
      "the sample, with made-up tanks and rates. Put in your own again under Assumptions."
    } else {
      "the last one that this tab saw."
    }
  </div>
}
