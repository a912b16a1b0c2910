// Runs the view with no terminal, and reads its screen.
import extra/term_ui as ui
import extra/tui
import ./app { App }
import ./drawn { Family }
import ./example
import ./helpers
import ./view

pub const up = "\x1b[A"
pub const down = "\x1b[B"
pub const right = "\x1b[C"
pub const left = "\x1b[D"
pub const delete = "\x1b[3~"
pub const backspace = "\x7f"
pub const shift_tab = "\x1b[Z"
pub const escape = "\x1b"
pub const ctrl_c = "\x03"
pub const home_key = "\x1b[H"
pub const end_key = "\x1b[F"

pub fn pasted(text: Str) -> Text { "\x1b[200~{text}\x1b[201~" }

pub data Sitting { app: App, session: ui.Session, now: Moment = Moment.epoch() }

// The example family's program, on a screen of 80 by 24.
pub fn Sitting.new() -> Sitting {
  Sitting.of(Family { household: example.family(), evening: example.evening }, (80, 24))
}

pub fn Sitting.of(family: Family, size: (Int, Int)) -> Sitting {
  Sitting { app: App.new(family.household, family.evening), session: ui.Session.new(size) }
}

pub fn Sitting.frame(edit self) -> tui.Frame {
  @session.render((edit provider) => with ui.View = edit provider {
    if view.show(edit @app, @now) { ui.quit() }
  })
}

// Returns the text on the screen after these keys are typed.
pub fn Sitting.press(edit self, keys: Str) -> Text {
  @session.send_keys(keys, uses_alt: false)
  @frame().text()
}

// Reads a time in the example's month, such as "14T15:00".
pub fn in_january(day_and_time: Str) -> Moment { helpers.moment("2026-01-{day_and_time}:00+01:00") }

// Sets the clock, which then stands still, and types the keys.
pub fn Sitting.press_at(edit self, day_and_time: Str, keys: Str, plus: Duration = 0s) -> Text {
  @now = in_january(day_and_time) + plus
  @press(keys)
}

pub fn screen_after(keys: Str) -> Text {
  var sitting = Sitting()
  sitting.press(keys)
}

// The example on its Grid page, with this margin, and the step at this position as its aim.
pub fn aiming(step: Size = 1, margin: Str = "0") -> Sitting {
  var sitting = Sitting()
  _ = sitting.press("\t\t{end_key}{margin}\r\t{down.repeat(step)} \t\t")
  sitting
}

// Types the car's need, and comes back to the Grid.
pub fn need_of(charge: Str) -> Text { "\t\t{charge}\r{shift_tab}{shift_tab}" }

// Returns the cells in the row with this title.
pub fn cells(screen: Str, title: Str) -> Text {
  line = screen.lines().first_where(line => line.starts_with(title)) else panic("no such row")
  line.trim_prefix(title).words().list().join(" ")
}

// Returns the names of the steps that Fee steps marks as the aim.
pub fn marked_as_aim(screen: Str) -> List<Text> {
  screen.lines()
    .filter(line => line.contains("◂ aim"))
    .map(line => Text(line.cut_text("  ").0.trim()))
}

// Returns the hours in which the shown night charges, each with its time on the clock.
pub fn charging(sitting: Sitting) -> Text {
  hours = sitting.app.shown_night().hours.filter(hour => hour.usage.car > 0)
  hours.map(hour => "{hour.clock.zero_pad(2)}:{hour.usage.car}").join(" ")
}

// Whether the screen has these words, even if they run over several lines.
pub fn says(screen: Str, words: Str) -> Bool {
  screen.words().list().join("").contains(words.replace(" ", ""))
}
