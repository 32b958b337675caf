// Copies the form as twelve lines, and fills it from twelve that are pasted.
import ../form

pub view Transfer() {
  var text = ""
  var news = ""

  fn fill(pasted: Str) {
    @text = pasted
    @news = ""
    if pasted.is_blank() { return }
    form.fill(pasted) catch fault {
      @news = fault.reason
      return
    }

    @news = "The form is filled in. Check it, and then save it."
  }

  action copy_lines() {
    skip if running

    @news = ""
    setup = form.submit() else return
    @text = setup.text()
    @news = if await Clipboard.write(@text) {
      "Copied the form's twelve lines."
    } else {
      "This browser wouldn't copy them, so copy them from the box."
    }
  }

  <label>
    "Paste a setup"
    // A paste takes the place of whatever was in the box, so a second one isn't added to the first.
    <textarea
      id="lines"
      rows="3"
      spellcheck="false"
      aria-label="Paste a setup"
      value={@text}
      on.input={fill(value)}
      on.paste.prevent={fill(event.text)}
    ></textarea>
    <small>
      "Twelve lines in reading order: name, unit, face, start, end, worth, low, high. Add \"out\" for a gauge that's out of service."
    </small>
  </label>
  <div class="row">
    <button type="button" on.click={copy_lines()}>"Copy the setup"</button>
    <span class="news" role="status">{@news}</span>
  </div>
}
