// One equation about the selected stop. Each assumption in it is a slider.
import ../rules/equations { Equation, Term }
import ../rules/levels { Resource }
import ../rules/steps { Point }
import ../selection
import ./day_slider { RateSlider }
import ./stop_sliders { DriveSlider, PlugSlider, RinseSlider }

pub view Sum(equation: Equation, resource: Resource) {
  live answer = equation.answer
  live rounding = equation.rounding()

  <section class="sum" class.negative={@answer.amount < 0} data-resource={resource}>
    <h3>
      <span>
        {@answer.label}
        if @rounding != :exact { <small>" rounded {@rounding.name}"</small> }
      </span>
      <strong class="figure">{@answer.unit.show(@answer.amount)}</strong>
    </h3>
    <Line resource={resource} symbol="=" term={equation.formula.first}/>
    for i, (operator, term) in equation.formula.rest key i {
      <Line resource={resource} symbol={operator.symbol} term={term}/>
    }
  </section>
}

view Line(resource: Resource, symbol: Str, term: Term) {
  live stop = selection.step.visit?.stop

  <div class="line">
    <span class="operator">{symbol}</span>
    match term.source {
      :rate(rate) => <RateSlider rate={rate}/>
      :rinse_time => if @stop is some(stop) { <RinseSlider stop={stop}/> }
      :drive_time => if @stop is some(stop) { <DriveSlider stop={stop}/> }
      :plug_time => if @stop is some(stop) { <PlugSlider stop={stop}/> }
      :worked_out => <Figure term={term}>{term.label}</Figure>
      :step_before => <Figure term={term}>
        <button class="link" on.click={selection.move_by(-1)}>{term.label}</button>
      </Figure>
      :step_of_this_stop(phase) => <Figure term={term}>
        <button
          class="link"
          on.click={selection.select(Point { stop_id: @stop?.id, phase }, resource)}
        >
          {term.label}
        </button>
      </Figure>
    }
  </div>
}

view Figure(term: Term, children: view()) {
  <span class="label">children()</span>
  <span class="amount figure">{term.unit.show(term.amount)}</span>
}
