// The button and the dialog that put a dog at the end of the round.
import icons { Icon }
import widgets/dialog
import ../changes
import ../rules/day { usual_drive }
import ../rules/stops { Dog, Wait }
import ../selection
import ../today
import ./dog_fields { Traits }
import ./portrait { Portrait }
import ./slider { Slider, wait_range }

pub view AddDog() {
  var is_open = false

  <button class="primary" on.click={@is_open = true}><Icon name={icons.plus}/>"Add a dog"</button>
  if @is_open { <NewDog on.close={@is_open = false}/> }
}

// The drive that she has entered. While there's a `mistyped` figure, no dog can be added.
data Drive { time: Wait, mistyped: Text? = none }

view NewDog(on.close) {
  var dog = Dog { name: "", size: :medium, coat: :smooth, dirt: :tidy }
  var drive = Drive { time: usual_drive }
  live stand_in = "Dog {today.dog_count + 1}"

  fn add() {
    if @drive.mistyped is not none { return }
    name = if @dog.name.is_blank() { @stand_in } else { @dog.name.trim() }
    id = changes.add_dog(Dog { ..@dog, name }, @drive.time) else return
    selection.select_stop(id)
    on.close()
  }

  // Unlike a plain Dialog, this stays open after a click outside it.
  <dialog.AlertDialog aria-label="New dog" on.close={on.close()}>
    <form on.submit={add()}>
      <header><Portrait dog={@dog}/><h2>"Who's next?"</h2></header>
      <label>
        "Name" <input autofocus autocomplete="off" placeholder={@stand_in} value={edit @dog.name}/>
      </label>
      <Traits dog={@dog} on.choose={@dog = value}/>
      <DriveEntry drive={edit @drive}/>
      <footer>
        <button type="button" class="ghost" on.click={on.close()}>"Cancel"</button>
        <button class="primary">"Add to the round"</button>
      </footer>
    </form>
  </dialog.AlertDialog>
}

// No drive is in force yet, so a figure that's refused stays, with the reason, until she gives a
// good one.
view DriveEntry(edit drive: Drive) {
  var before_slide = @drive

  fn accept(typed: Str) {
    if wait_range.parse(typed) is some(time) {
      @drive = Drive { time }
    } else {
      @drive.mistyped = typed
    }
  }

  <Slider
    label="Drive from the last stop"
    range={wait_range}
    amount={@drive.time}
    text={@drive.mistyped else wait_range.unit.digits(@drive.time)}
    is_invalid={@drive.mistyped is not none}
    on.move={@drive = Drive { time: value }}
    on.finish_typing={accept(value)}
    on.slide_start={@before_slide = @drive}
    on.take_back={@drive = @before_slide}
  >
    <p class="mistake" role="alert">
      if @drive.mistyped is not none { "This {wait_range.demand()}" }
    </p>
  </Slider>
}
