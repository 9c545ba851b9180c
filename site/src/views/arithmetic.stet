// The working behind the selected point. Each assumption in it is a slider.
import icons { Icon }
import ../plan
import ../rules/equations { Equation, Term }
import ../rules/levels { Resource }
import ../rules/steps { Point }
import ../rules/working { working }
import ../selection
import ./slider { RateSlider }
import ./stop_sliders { DriveSlider, PlugSlider, RinseSlider }

pub view Arithmetic() {
  live equations = working(plan.today.rates, selection.step, selection.resource)

  <Heading/>
  <div class="segmented" role="group" aria-label="Gauge to explain">
    for resource in Resource.all {
      <button
        data-resource={resource}
        aria-pressed={resource == selection.resource}
        on.click={selection.select(selection.step.point(), resource)}
      >
        {resource.label}
      </button>
    }
  </div>
  <div
    class="equations"
    data-resource={selection.resource}
    key={(selection.step.point(), selection.resource)}
  >
    for i, equation in @equations key i { <Sum equation={equation}/> }
  </div>
  <Remark/>
}

view Heading() {
  <header>
    <h2>{selection.step.title()}</h2>
    <button
      class="ghost icon"
      aria-label="Previous step"
      disabled={selection.position == 0}
      on.click={selection.move_by(-1)}
    >
      <Icon name={icons.chevron_left}/>
    </button>
    <button
      class="ghost icon"
      aria-label="Next step"
      disabled={selection.position == plan.steps.size - 1}
      on.click={selection.move_by(1)}
    >
      <Icon name={icons.chevron_right}/>
    </button>
  </header>
}

// This comes last, so that it can appear in the middle of a drag without moving the slider.
view Remark() {
  if selection.step.is_what_if() {
    <p class="note">
      "This dog isn't safe to start, so this is only what would happen if you did."
    </p>
  } else if selection.step.phase == :skip {
    <p class="note">
      "The round goes on without this dog, so its wash, rinse and blow-dry are given back."
    </p>
  } else if selection.step.change.get(selection.resource) == 0 {
    <p class="note">"This step doesn't move this gauge."</p>
  }
}

view Sum(equation: Equation) {
  live answer = equation.answer
  live rounding = equation.rounding()

  <section class="sum">
    <h3>
      <span>
        {@answer.label}
        if @rounding != :exact { <small>" rounded {@rounding.name}"</small> }
      </span>
      <strong class="figure">{@answer.unit.show(@answer.amount)}</strong>
    </h3>
    <Line symbol="=" term={equation.formula.first}/>
    for i, (operator, term) in equation.formula.rest key i {
      <Line symbol={operator.symbol} term={term}/>
    }
  </section>
}

view Line(symbol: Str, term: Term) {
  live stop = selection.step.visit?.stop

  <div class="line">
    <span class="operator">{symbol}</span>
    match term.source {
      :rate(rate) => <RateSlider rate={rate}/>
      :rinse_time => if @stop is some(stop) { <RinseSlider stop={stop}/> }
      :drive_time => if @stop is some(stop) { <DriveSlider stop={stop}/> }
      :plug_time => if @stop is some(stop) { <PlugSlider stop={stop}/> }
      :worked_out => <Figure term={term}>{term.label}</Figure>
      :step_before => <Figure term={term}>
        <button class="link" on.click={selection.move_by(-1)}>{term.label}</button>
      </Figure>
      :step_of_this_stop(phase) => <Figure term={term}>
        <button
          class="link"
          on.click={selection.select(Point { stop_id: @stop?.id, phase }, selection.resource)}
        >
          {term.label}
        </button>
      </Figure>
    }
  </div>
}

view Figure(term: Term, children: view()) {
  <span class="label">children()</span>
  <span class="amount figure">{term.unit.show(term.amount)}</span>
}
