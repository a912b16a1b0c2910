// What the screen shows, and what each key does.
import extra/term_ui as ui
import ./app { App }
import ./calendar
import ./grid_page
import ./palette

pub fn show(edit app: App) {
  // A message stays until the next key.
  ui.intercept_keys(_ => {
    app.message.clear()
    false
  })

  ui.label(calendar.night_name(app.evening), style: palette.strong, align: :right)
  grid_page.show(edit app)
  if app.message.is_empty() {
    ui.label(grid_page.hint(app), style: palette.accent)
  } else {
    ui.text(app.message, style: palette.for_level(:caution))
  }

  if app.draft is none { handle_keys(edit app) } else { show_draft(edit app) }
}

fn handle_keys(edit app: App) {
  ui.on_event(event => {
    match event {
      :key(:char(char), :plain) if char is '0'..='9' | '-' => app.draft = "{char}"
      :paste(text) => app.draft = text.words().list().join(" ")
      else => return false
    }

    true
  })

  if ui.is_pressed(:char('[')) { app.change_night(-1) }
  if ui.is_pressed(:char(']')) { app.change_night(1) }
  if ui.is_pressed(:char('q'), help: "quit") { ui.quit() }
  ui.key_help()
}

fn show_draft(edit app: App) {
  ui.row(gap: 1, () => {
    ui.label("›", style: palette.accent)
    var typed = app.draft else return
    is_entered = ui.text_input("draft", edit typed)
    app.draft = typed
    if is_entered { app.submit() }
    ui.label("Enter sets, Esc cancels", style: palette.muted)
  })

  if ui.is_pressed(:escape) { app.draft = none }
}
