// The selected stop: what she entered for it, and for a dog, the sums behind its verdict.
import icons { Icon }
import ../changes
import ../rules/levels { Resource }
import ../rules/margins { margin }
import ../rules/stops { Dog, Refill }
import ../rules/visits { Visit }
import ../selection
import ../today
import ./dog_fields { Traits }
import ./portrait { Portrait }
import ./stop_sliders { DriveSlider, PlugSlider, RinseSlider }
import ./sum { Sum }
import ./typed_field { TypedField }

pub view StopDetails() {
  if selection.step.visit is some(visit) {
    <div class="details" key={visit.stop.id}>
      match visit.stop.purpose {
        :dog(dog) => <DogDetails visit={visit} dog={dog}/>
        :refill(service) => <RefillDetails visit={visit} service={service}/>
      }
    </div>
  } else {
    <p class="note">"Select a card in today's round, to change that stop or see why it's safe."</p>
  }
}

view DogDetails(visit: Visit, dog: Dog) {
  live stop = visit.stop

  fn rename(typed: Str) {
    if not typed.is_blank() {
      changes.set_purpose(@stop.id, :dog(Dog { ..dog, name: typed.trim() }))
    }
  }

  <header>
    <Portrait dog={dog}/>
    <TypedField aria-label="Dog's name" text={dog.name} on.finish={rename(value)}/>
    <Remove visit={visit}/>
  </header>
  <Traits dog={dog} on.choose={changes.set_purpose(@stop.id, :dog(value))}/>
  <div class="block">
    <RinseSlider stop={@stop}/>
    <DriveSlider stop={@stop}/>
    <label>
      <input
        type="checkbox"
        role="switch"
        checked={dog.no_stop_before}
        on.change={changes.set_purpose(@stop.id, :dog(Dog { ..dog, no_stop_before: checked }))}
      />
      "No stop before this dog"
    </label>
  </div>
  <p class="note">"{dog.name} is safe to start when none of these three is below zero."</p>
  for resource in Resource.all {
    <Sum equation={margin(today.day.rates, visit.arriving, dog, resource)} resource={resource}/>
  }
}

view RefillDetails(visit: Visit, service: Refill) {
  fn update(changed: Refill) { changes.set_purpose(visit.stop.id, :refill(changed)) }

  <header><h2>{visit.stop.name()}</h2><Remove visit={visit}/></header>
  <div class="block">
    <label>
      <input
        type="checkbox"
        role="switch"
        checked={service.fills_fresh}
        on.change={update(Refill { ..service, fills_fresh: checked })}
      />
      "Fill the fresh tank"
    </label>
    <label>
      <input
        type="checkbox"
        role="switch"
        checked={service.empties_waste}
        on.change={update(Refill { ..service, empties_waste: checked })}
      />
      "Empty the waste tank"
    </label>
  </div>
  <div class="block">
    <PlugSlider stop={visit.stop}/><DriveSlider stop={visit.stop}/>
  </div>
  <p class="note">
    "A refill can only help the dogs after it. Drag its card to try it somewhere else."
  </p>
}

view Remove(visit: Visit) {
  <button
    class="ghost icon"
    aria-label="Remove {visit.stop.name()}"
    data-tip="Remove from the round"
    on.click={changes.remove_stop(visit.stop.id)}
  >
    <Icon name={icons.trash_2}/>
  </button>
}
