// The working behind the selected point.
import icons { Icon }
import ../rules/levels { Resource }
import ../rules/working { working }
import ../selection
import ../today
import ./sum { Sum }

pub view Arithmetic() {
  live equations = working(today.day.rates, selection.step, selection.resource)

  <Heading/>
  <div class="segmented" role="group" aria-label="Gauge to explain">
    for resource in Resource.all {
      <button
        data-resource={resource}
        aria-pressed={resource == selection.resource}
        on.click={selection.select(selection.step.point(), resource)}
      >
        {resource.label}
      </button>
    }
  </div>
  <div
    class="equations"
    data-resource={selection.resource}
    key={(selection.step.point(), selection.resource)}
  >
    for i, equation in @equations key i { <Sum equation={equation} resource={selection.resource}/> }
  </div>
  <Remark/>
}

view Heading() {
  <header>
    <h2>{selection.step.title()}</h2>
    <button
      class="ghost icon"
      aria-label="Previous step"
      disabled={selection.position == 0}
      on.click={selection.move_by(-1)}
    >
      <Icon name={icons.chevron_left}/>
    </button>
    <button
      class="ghost icon"
      aria-label="Next step"
      disabled={selection.position == today.steps.size - 1}
      on.click={selection.move_by(1)}
    >
      <Icon name={icons.chevron_right}/>
    </button>
  </header>
}

// This comes last, so that it can appear in the middle of a drag without moving the slider.
view Remark() {
  if selection.step.is_what_if() {
    <p class="note">
      "This dog isn't safe to start, so this is only what would happen if you did."
    </p>
  } else if selection.step.phase == :skip {
    <p class="note">
      "The round goes on without this dog, so its drive, wash, rinse and blow-dry are taken back."
    </p>
  } else if selection.step.change.get(selection.resource) == 0 {
    <p class="note">"This step doesn't move this gauge."</p>
  }
}
