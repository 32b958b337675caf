// What's been typed on the My plant screen. It's kept here, so that it outlasts a change of screen.
import ./plant
import ./rules/draft { Draft }
import ./rules/instrument { built_in }
import ./rules/lines { read_lines }
import ./rules/place { Place }
import ./rules/setup { Refusal, Setup }

// This is none until something is typed, so that an untouched form follows another tab's save.
var typed: List<Draft>? = none

live saved_drafts = read_lines(plant.lines) catch _ { built_in.map(it => Draft.of(it)) }

pub live drafts = @typed else @saved_drafts
pub live has_changes = @drafts != @saved_drafts

// Why the form was last refused.
pub var refusal: Refusal? = none

pub fn change(place: Place, draft: Draft) {
  var changed = copy @drafts
  changed[Int(place)] = draft
  @typed = changed
}

pub fn fill(text: Str) {
  @typed = read_lines(text)
  @refusal = none
}

// The form's setup, unless any gauge in it is refused.
pub fn submit() -> Setup? {
  @refusal = none
  Setup.of(@drafts) catch refused {
    @refusal = refused
    Window.scroll_into_view("refusal")
    none
  }
}

pub fn follow_saved() { @typed = none }
