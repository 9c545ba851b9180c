// The sliders that belong to one stop, and leave her usual figures alone.
import ../changes { Setting }
import ../rules/stops { Stop, longest_rinse, longest_wait }
import ../rules/units { Unit }
import ../rules/usage
import ../today
import ./slider { Slider }

pub view RinseSlider(stop: Stop) {
  :dog(dog) = stop.purpose else return
  usual = Unit.minutes.show(usage.usual_rinse_time(today.day.rates, dog))

  <div class="own-rinse">
    <Slider
      label="{dog.name}'s rinse time"
      unit={:minutes}
      amount={usage.rinse_time(today.day.rates, dog)}
      low={1}
      high={longest_rinse}
      step={1}
      on.set={changes.set_own_rinse(stop.id, value)}
    />
    <p class="note">
      if dog.own_rinse is none {
        "Drag this to change this dog only."
      } else {
        "This dog only. "
        <button class="link" data-offer={usual} on.click={changes.use_usual_rinse(stop.id)}>
          "Use the usual {usual}"
        </button>
      }
    </p>
  </div>
}

pub view DriveSlider(stop: Stop) {
  <WaitSlider label="Drive here" amount={stop.drive} on.set={changes.set_drive(stop.id, value)}/>
}

pub view PlugSlider(stop: Stop) {
  :refill(service) = stop.purpose else return

  <WaitSlider
    label="Plugged in"
    amount={service.plugged_in}
    on.set={changes.set_plugged_in(stop.id, value)}
  />
}

pub view WaitSlider(label: Str, amount: Int, is_in_form: Bool = false, on.set: Setting, on.refuse) {
  <Slider
    label={label}
    unit={:minutes}
    amount={amount}
    low={0}
    high={longest_wait}
    step={10}
    is_in_form={is_in_form}
    on.set={on.set(value)}
    on.refuse={on.refuse()}
  />
}
