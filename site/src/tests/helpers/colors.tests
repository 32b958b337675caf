// A page test can't read a picture. So this takes one of a glance for test/colors.py, and says what
// color an operator needs to find at some points in it, and where there's print to be read.
import test_tabs { BrowserTab, css, wait }
import ../../rules/ladder { Level, Standing }
import ../../rules/samples { lines_with_tags }
import ./eyes { Sight, attribute, outline, places, ruler_of }
import ./fitter { open_plant }
import ./history { History, open_with }
import ./operator { open_panel }
import ./shapes { Point, mean_of, point_along }

const pixel_ratio = 2.0

type Color = needle | band | limit_mark | tick | face

// Returns samples such as "a1 needle 120 340" for a point, and "a1 limits 90 500 250 540" for the
// corners of some print, with semicolons between them.
pub fn photograph(name: Str, level: Level, is_dark: Bool) -> Text {
  tab = open_with(History { standing: Standing { level } })
  tab.set_dark_mode(is_dark)
  var samples = List<Text>()
  for sight in photograph_a_glance(tab, name) {
    box = tab.bounding_box(css("#{sight.place} svg"))
    unit = min(box.width, box.height) / 200.0
    on_scale = if level <= 5 { along_the_band(tab, sight) } else { on_the_marks(tab, sight) }
    for (color, point) in on_scale + [(Color.needle, behind_the_tip(tab, sight))] {
      x = (box.x + box.width / 2.0 + (point.x - 100.0) * unit) * pixel_ratio
      y = (box.y + box.height / 2.0 + (point.y - 100.0) * unit) * pixel_ratio
      samples.push("{sight.place} {color.name} {x.floor()} {y.floor()}")
    }

    samples += print_at(tab, sight.place, "numeral", ".numeral")
    samples += print_at(tab, sight.place, "limits", ".limits b")
  }

  samples.join(";")
}

// The same for the names on a plant, and the tag on its Filter 2 DP.
pub fn photograph_tagged(name: Str) -> Text {
  tab = open_plant(lines: lines_with_tags([:b2]))
  _ = photograph_a_glance(tab, name)
  names = places.flat_map(place => print_at(tab, place, "name", ".name span"))

  // The tag's border would pass for ink.
  (names + print_at(tab, "b2", "tag", ".service-tag", inset: 3.0)).join(";")
}

fn photograph_a_glance(tab: BrowserTab, name: Str) -> List<Sight> {
  tab.resize(1280, 800, pixel_ratio: pixel_ratio)
  sights = open_panel(tab)
  wait(1s)
  tab.screenshot(name)
  sights
}

fn print_at(tab: BrowserTab, place: Str, name: Str, selector: Str, inset: F64 = 0.0) -> List<Text> {
  tab.bounding_boxes(css("#{place} {selector}")).map(box => {
    edges = [box.x + inset, box.y + inset, box.x + box.width - inset, box.y + box.height - inset]
    "{place} {name} {edges.map(edge => "{(edge * pixel_ratio).floor()}").join(" ")}"
  })
}

// Between the ticks, the scale is green just inside the printed limits. The needle covers one tick.
fn along_the_band(tab: BrowserTab, sight: Sight) -> List<(Color, Point)> {
  (ruler, track) = (ruler_of(tab, "#{sight.place}"), attribute(tab, "#{sight.place} .band", "d"))
  var samples = List<(Color, Point)>()
  for tick in 0..tab.count(css("#{sight.place} .tick")) - 1 {
    on_tick = point_along(track, F64(tick) / ruler.steps)
    value = ruler.value_at(on_tick)
    if value != sight.value { samples.push((:tick, on_tick)) }
    color = if sight.low <= value < sight.high { Color.band } else { Color.face }
    samples.push((color, point_along(track, (F64(tick) + 0.5) / ruler.steps)))
  }

  samples
}

fn on_the_marks(tab: BrowserTab, sight: Sight) -> List<(Color, Point)> {
  [".tick + .limit-mark", ".limit-mark + .limit-mark"].map(
    mark => (Color.limit_mark, mean_of(outline(tab, "#{sight.place} {mark}")))
  )
}

// Here a needle is wide enough to fill a pixel, and is still clear of the numerals.
fn behind_the_tip(tab: BrowserTab, sight: Sight) -> Point {
  corners = outline(tab, "#{sight.place} .needle")
  (tip, middle) = (ruler_of(tab, "#{sight.place}").tip_of(corners, true), mean_of(corners))
  share = 8.0 / tip.distance_to(middle)
  Point { x: tip.x + (middle.x - tip.x) * share, y: tip.y + (middle.y - tip.y) * share }
}
