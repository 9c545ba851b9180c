// A text field that reports what she typed once she has finished, and then shows `text` again.
import ../presses/finishing

pub view TypedField(text: Str, on.finish: Text, ...input) {
  var draft: Text? = none

  // The field keeps the focus when a finger drags elsewhere, or the page is hidden or closed. So
  // the browser sends it nothing then.
  task finish_when_she_moves_on {
    run while @draft is not none

    await Window.wait_for_press_outside(":focus")
    finishing.press_finishes_typing()
    finish()
  }

  task finish_when_the_page_goes {
    run while @draft is not none

    await Window.wait_for(["visibilitychange", "pagehide"])
    finish()
  }

  fn finish() {
    if @draft.take() is some(typed) and typed != text { on.finish(typed) }
  }

  <input
    autocomplete="off"
    value={@draft else text}
    on.input={@draft = value}
    on.change={finish()}
    on.blur={finish()}
    ...
  />
}
