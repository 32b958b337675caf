// Whether a saved record has been lost to text that can't be read.
import ./rules/logbook { Logbook }

// A slot holds on to its last value if its text is damaged while the page is open, and its next
// save puts that back. So a record is lost only if `held` is blank when the damage is found.
// `is_noted` says that a loss was noted in the save that replaced the text.
pub helper watch(is_unreadable: Bool, held: Logbook, is_noted: Bool = false) {
  live is_blank = held == Logbook()

  // This is up to date at once, even in the handler that finds the damage.
  pub live has_nothing_left = is_unreadable and @is_blank

  // A panel that can't be saved fills the blank, but doesn't end the loss.
  var began_with_nothing = false

  task judge_new_damage {
    restart on is_unreadable

    @began_with_nothing = @has_nothing_left
  }

  pub live is_lost = @began_with_nothing or (is_noted and @is_blank)
}
