// What the screen shows, and what each key does.
import extra/term_ui as ui
import ./app { App }
import ./calendar
import ./grid_page
import ./palette

pub fn show(edit app: App) {
  ui.label(calendar.night_name(app.evening), style: palette.strong, align: :right)
  grid_page.show(edit app)
  if ui.is_pressed(:char('[')) { app.change_night(-1) }
  if ui.is_pressed(:char(']')) { app.change_night(1) }
  if ui.is_pressed(:char('q'), help: "quit") { ui.quit() }
  ui.key_help()
}
