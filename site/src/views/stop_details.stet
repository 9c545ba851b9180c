// The selected stop: what she entered for it, and for a dog, the sums behind its verdict.
import icons { Icon }
import ../plan
import ../rules/levels { Resource }
import ../rules/margins { margin }
import ../rules/stops { Dog }
import ../rules/visits { Visit }
import ../selection
import ./dog_fields { Traits }
import ./portrait { Portrait }
import ./stop_sliders { DriveSlider, RinseSlider }
import ./sum { Sum }

pub view StopDetails() {
  if selection.step.visit is some(visit) {
    <div class="details" key={visit.stop.id}>
      if visit.stop.purpose is :dog(dog) { <DogDetails visit={visit} dog={dog}/> }
    </div>
  } else {
    <p class="note">"Select a card in today's round, to change that stop or see why it's safe."</p>
  }
}

view DogDetails(visit: Visit, dog: Dog) {
  live stop = visit.stop

  fn rename(typed: Str) {
    if not typed.is_blank() {
      plan.set_purpose(@stop.id, :dog(Dog { ..dog, name: typed.trim() }))
    }
  }

  <header>
    <Portrait dog={dog}/>
    <input aria-label="Dog's name" autocomplete="off" value={dog.name} on.change={rename(value)}/>
    <Remove visit={visit}/>
  </header>
  <Traits dog={dog} on.choose={plan.set_purpose(@stop.id, :dog(value))}/>
  <div class="block"><RinseSlider stop={@stop}/><DriveSlider stop={@stop}/></div>
  <p class="note">"{dog.name} is safe to start when none of these three is below zero."</p>
  for resource in Resource.all {
    <Sum equation={margin(plan.today.rates, visit.arriving, dog, resource)} resource={resource}/>
  }
}

view Remove(visit: Visit) {
  <button
    class="ghost icon"
    aria-label="Remove {visit.stop.name()}"
    data-tip="Remove from the round"
    on.click={plan.remove_stop(visit.stop.id)}
  >
    <Icon name={icons.trash_2}/>
  </button>
}
