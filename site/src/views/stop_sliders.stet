// The sliders that belong to one stop, and leave her usual figures alone.
import ../changes
import ../rules/stops { Stop, longest_rinse }
import ../rules/units { Unit }
import ../rules/usage
import ../today
import ./day_slider { DaySlider }
import ./slider { Range, wait_range }

pub view RinseSlider(stop: Stop) {
  :dog(dog) = stop.purpose else return
  usual = Unit.minutes.show(usage.usual_rinse_time(today.day.rates, dog))

  <div class="own-rinse">
    <DaySlider
      label="{dog.name}'s rinse time"
      range={Range { unit: :minutes, low: 1, high: longest_rinse, notch: 1 }}
      amount={usage.rinse_time(today.day.rates, dog)}
      on.set={changes.set_own_rinse(stop.id, value)}
    />
    <p class="note">
      if dog.own_rinse is none {
        "Drag this to change this dog only."
      } else {
        "This dog only. "
        <button class="link" data-offer={usual} on.click={changes.use_usual_rinse(stop.id)}>
          "Use the usual {usual}"
        </button>
      }
    </p>
  </div>
}

pub view DriveSlider(stop: Stop) {
  <DaySlider
    label="Drive here"
    range={wait_range}
    amount={stop.drive}
    on.set={changes.set_drive(stop.id, value)}
  />
}

pub view PlugSlider(stop: Stop) {
  :refill(service) = stop.purpose else return

  <DaySlider
    label="Plugged in"
    range={wait_range}
    amount={service.plugged_in}
    on.set={changes.set_plugged_in(stop.id, value)}
  />
}
