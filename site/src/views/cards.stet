// The stops of the round, each above its part of the traces.
import icons { Icon }
import extra/sortable { Sortable }
import ../changes
import ../presses/fingers
import ../rules/stops { Dog, Refill, Stop }
import ../rules/trouble { trouble_at }
import ../rules/units { Unit }
import ../selection
import ../today
import ./portrait { Portrait }
import ./wording { short_reason, tone_of }

pub view Cards() {
  <div class="cards">
    <Sortable
      items={today.visits}
      id={visit => visit.stop.id}
      name={visit => visit.stop.name()}
      label="Stops"
      flow={:across}
      on.move={if not fingers.is_crowded { changes.move_stop(value) }}
    >
      view row(visit) {
        match visit.stop.purpose {
          :dog(dog) => <DogCard stop={visit.stop} dog={dog} is_safe={not visit.is_skipped}/>
          :refill(service) => <RefillCard stop={visit.stop} service={service}/>
        }
      }
    </Sortable>
  </div>
}

view DogCard(stop: Stop, dog: Dog, is_safe: Bool) {
  live trouble = trouble_at(today.day.rates, today.steps, stop.id)

  <Card stop={stop} data-tone={tone_of(@trouble)}>
    <Portrait dog={dog}/>
    <strong>{dog.name}</strong>
    <small class="traits">"{dog.size.label}, {dog.dirt.name}" <br/> "{dog.coat.name} coat"</small>
    <span class="outcome">
      if is_safe { "Safe to start" } else { "Don't start" }
    </span>
    <small class="reason">
      if @trouble is some(trouble) { {short_reason(trouble)} } else { <Proviso stop={stop}/> }
    </small>
  </Card>
}

// A dog's verdict counts on her having skipped the unsafe dogs before it.
view Proviso(stop: Stop) {
  position = today.day.position_of(stop.id) else return
  skipped = today.visits[..position].filter(visit => visit.is_skipped)

  match skipped {
    [] => {}
    [only] => "if you skip {only.stop.name()}"
    else => "if you skip {skipped.size} dogs"
  }
}

view RefillCard(stop: Stop, service: Refill) {
  <Card stop={stop} data-tone="neutral">
    <span class="tap"><Icon name={icons.droplets}/></span>
    <strong>{stop.name()}</strong>
    if service.fills_fresh { <small>"fill water"</small> }
    if service.empties_waste { <small>"empty waste"</small> }
    if service.plugged_in > 0 {
      <small>"charge {Unit.minutes.show(service.plugged_in)}"</small>
    }
  </Card>
}

view Card(stop: Stop, children: view(), ...button) {
  <button
    class="stop plain"
    aria-current={selection.step.point().stop_id == stop.id}
    on.click={selection.select_stop(stop.id)}
    ...
  >
    children()
  </button>
}
