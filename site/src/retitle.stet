// The button that retitles a finished tale, and the field that it opens.
import browser
import icons { Icon }
import ./salon
import ./title { Flaw, longest_title, read_title }

pub view Retitle(owners_title: Str) {
  var is_open = false

  <button class="ghost small retitle" on.click={@is_open = true}>
    <Icon name={icons.pencil}/>"Retitle"
  </button>

  // No key leaves a dialog, so the page's shortcuts can't reach the dog while it's open.
  if @is_open {
    <dialog class="titling" aria-label="Name the tale" on.cancel={@is_open = false}>
      <TitleForm owners_title={owners_title} on.close={@is_open = false}/>
    </dialog>
  }
}

view TitleForm(owners_title: Str, on.close) {
  var typed: Text = salon.readers_title else ""
  var flaw: Flaw? = none

  fn save() {
    title = read_title(@typed) catch found {
      @flaw = found
      return Window.focus("new-title")
    }

    salon.retitle(title)
    on.close()
  }

  <form on.submit={save()}>
    <label>
      "New title"
      // It has no maxlength, which would cut a title short unasked, and doesn't count code points.
      <input
        id="new-title"
        dir="auto"
        autocomplete="off"
        placeholder={owners_title}
        aria-invalid={@flaw is not none}
        aria-describedby="title-flaw title-help"
        value={edit @typed}
        on.input={@flaw = none}
        on.mount={element.select()}
      />
    </label>
    <p id="title-flaw" class="danger" role="alert">
      if @flaw is some(flaw) { {flaw.reason()} }
    </p>
    <p id="title-help" class="muted">
      "Up to {longest_title} characters. Leave it blank for the owner's."
    </p>
    <footer>
      <button type="button" on.click={on.close()}>"Cancel"</button>
      <button class="primary">"Save"</button>
    </footer>
  </form>
}
