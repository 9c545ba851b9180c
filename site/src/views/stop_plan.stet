// The button and the dialog that plan her stops for the whole day.
import icons { Icon }
import widgets/dialog
import ../changes
import ../rules/planner { Line, Plan, plan_stops }
import ../rules/positions { positions_of }
import ../rules/reach { dogs_out_of_reach }
import ../saving
import ../today
import ./wording { describe_loss, in_a_sentence }

pub view PlanMyStops() {
  var is_open = false

  fn open() {
    _ = saving.catch_up()
    @is_open = true
  }

  <button class="opener" on.click={open()}><Icon name={icons.route}/>"Plan my stops"</button>
  if @is_open { <PlanDialog on.close={@is_open = false}/> }
}

// The plan follows today's day, and is only worked out while it's shown, so a drag never waits for
// it.
view PlanDialog(on.close) {
  live found = plan_stops(today.day)

  fn use_plan() {
    if @found is some(plan) and changes.use_plan(plan) { on.close() }
  }

  <dialog.AlertDialog aria-labelledby="plan-title" on.close={on.close()}>
    <div class="stop-plan">
      <h2 id="plan-title" tabindex="-1" autofocus>
        if @found is none { "There's no plan for this round" } else { "Your stops for the day" }
      </h2>
      if @found is some(plan) {
        <Details plan={plan}/>
      } else {
        <p class="summary">
          "Stopping and charging wherever you can wouldn't make more dogs safe."
        </p>
        <OutOfReach/>
      }
      <footer>
        <button class="ghost" on.click={on.close()}>"Close"</button>
        if @found is not none {
          <button class="primary" on.click={use_plan()}>"Use this plan"</button>
        }
      </footer>
    </div>
  </dialog.AlertDialog>
}

view Details(plan: Plan) {
  <p class="summary">
    "This makes " <strong>"{plan.safe_dogs} of {today.dog_count} dogs safe"</strong>
    ", and adds " <strong>{plan.minutes().with_noun("minute", "minutes")}</strong> " plugged in."
  </p>
  if not plan.lost.is_empty() {
    <p class="cost"><Icon name={icons.triangle_alert}/>{describe_loss(plan.lost.map(dog_at))}</p>
  }
  <OutOfReach/>
  <ol>
    for line in plan.lines {
      <li>
        <Icon name={if line.addition.is_new_stop { icons.droplets } else { icons.plug }}/>
        <span>
          <strong>{place(line)}</strong><small>"needed for {dog_at(line.needed_for)}"</small>
        </span>
        <span class="figure">
          "{if line.addition.is_new_stop { "" } else { "+" }}{line.addition.minutes} min"
        </span>
      </li>
    }
  </ol>
  if plan.lines.any(line => line.addition.is_new_stop) {
    <p class="note">
      "Each new stop fills the water, empties the waste, and is plugged in for the time shown."
    </p>
  }
}

view OutOfReach() {
  live dogs = positions_of(dogs_out_of_reach(today.day)).map(dog_at)

  if not @dogs.is_empty() {
    <p class="unreached">
      <strong>"Out of reach: {in_a_sentence(@dogs)}"</strong>
      <small>
        "Not safe even if you stop and charge wherever you can, and take each dog in turn."
      </small>
    </p>
  }
}

// A dog that shares its name is given its number in the round too.
fn dog_at(position: Size) -> Text {
  stops = today.day.stops
  name = stops[position].name()
  if stops.count(stop => stop.name() == name) == 1 { return name }
  "{name} (dog {stops[..=position].count(stop => stop.is_dog())})"
}

fn place(line: Line) -> Text {
  if line.addition.is_new_stop { return "New stop before {dog_at(line.position)}" }

  // She may have several refill stops in a row.
  stops = today.day.stops
  first = stops[..line.position].find_last_where(stop => stop.is_dog()).map(at => at + 1) else 0
  count = stops[first..].find_where(stop => stop.is_dog()) else panic("a line has a dog after it")
  which = if count == 1 { "" } else { " {line.position - first + 1} of {count}" }
  "Your stop{which} before {dog_at(first + count)}"
}
