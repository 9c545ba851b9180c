// Every step of the day in one table, with what it changes and what the gauges then read.
import fields
import extra/data_table
import ../display
import ../rules/levels { Resource }
import ../rules/steps { Step }
import ../selection
import ../today

// A row is a step's position in the day. Its id keeps its buttons with that step as others come and
// go.
data Entry { id: Text, position: Int }
Entry is fields.Fields

pub view Ledger() {
  live entries = List.filled_by(today.steps.size, position => {
    point = today.steps[position].point()
    Entry { id: "{point.stop_id else 0} {point.phase.name}", position }
  })

  live columns = [data_table.column("step", "Step", has_data: false)] + Resource.all.map(it => {
    data_table.column(it.name, it.label, numeric: true, has_data: false)
  })

  live table = data_table.table(@entries, entry => entry.id, @columns, is_paged: false)

  <section class="ledger panel">
    <header>
      <h2>"Every step, added up"</h2>
      <p class="note">"Each reading is the one above it, plus its own change."</p>
    </header>
    <data_table.Table table={@table} label="Every step" cards={false} class="entries">
      view cell(entry, field) {
        step = today.steps.get(entry.position) else return
        if Resource.from_name(field) is some(resource) {
          <Reading step={step} resource={resource}/>
        } else {
          <span class="title" class.selected={entry.position == selection.position}>
            {step.title()}
            if step.is_what_if() { <small>" if started"</small> }
          </span>
        }
      }
    </data_table.Table>
  </section>
}

view Reading(step: Step, resource: Resource) {
  live readout = display.readout(resource)
  live change = @readout.change(step)

  <button
    class="reading plain figure"
    class.alarm={step.after.is_in_reserve(today.day.rates, resource)}
    data-resource={resource}
    on.click={selection.select(step.point(), resource)}
  >
    <span class="change">
      if @change != 0 { {@readout.unit().show_change(@change)} }
    </span>
    <span class="level">{@readout.show(step.after)}</span>
  </button>
}
