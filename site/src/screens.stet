// Which of the page's two screens is showing.
import ./drill

pub table Screen | label: Str {
  drill          | "Drill"
  blind_spots    | "Blind spots"
}

pub var current = Screen.drill
pub live shows_drill = @current == :drill

pub fn show(screen: Screen) {
  if screen != :drill { drill.interrupt() }
  @current = screen
}
