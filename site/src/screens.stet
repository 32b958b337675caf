// Which of the page's screens is showing.
import ./drill

pub table Screen | label: Str {
  drill          | "Drill"
  blind_spots    | "Blind spots"
  my_plant       | "My plant"
}

pub var current = Screen.drill
pub live shows_drill = @current == :drill

pub fn show(screen: Screen) {
  if screen != :drill { drill.interrupt() }
  @current = screen
}
