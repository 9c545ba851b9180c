// The button and the dialog that put a dog at the end of the round.
import icons { Icon }
import widgets/dialog
import ../changes
import ../rules/day { usual_drive }
import ../rules/stops { Dog, Wait }
import ../selection
import ../today
import ./dog_fields { Traits }
import ./portrait { Portrait }
import ./stop_sliders { WaitSlider }

pub view AddDog() {
  var is_open = false

  <button class="primary" on.click={@is_open = true}><Icon name={icons.plus}/>"Add a dog"</button>
  if @is_open { <NewDog on.close={@is_open = false}/> }
}

view NewDog(on.close) {
  var dog = Dog { name: "", size: :medium, coat: :smooth, dirt: :tidy }
  var drive: Wait = usual_drive
  var is_drive_mistyped = false
  live stand_in = "Dog {today.dog_count + 1}"

  fn add() {
    if @is_drive_mistyped { return }
    name = if @dog.name.is_blank() { @stand_in } else { @dog.name.trim() }
    id = changes.add_dog(Dog { ..@dog, name }, @drive) else return
    selection.select_stop(id)
    on.close()
  }

  // Unlike a plain Dialog, this stays open after a click outside it.
  <dialog.AlertDialog aria-label="New dog" on.close={on.close()}>
    <form on.submit={add()}>
      <header><Portrait dog={@dog}/><h2>"Who's next?"</h2></header>
      <label>
        "Name" <input autofocus autocomplete="off" placeholder={@stand_in} value={edit @dog.name}/>
      </label>
      <Traits dog={@dog} on.choose={@dog = value}/>
      <WaitSlider
        label="Drive from the last stop"
        amount={@drive}
        is_in_form={true}
        on.set={(@drive, @is_drive_mistyped) = (value.amount, false)}
        on.refuse={@is_drive_mistyped = true}
      />
      <footer>
        <button type="button" class="ghost" on.click={on.close()}>"Cancel"</button>
        <button class="primary">"Add to the round"</button>
      </footer>
    </form>
  </dialog.AlertDialog>
}
