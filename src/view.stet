// What the screen shows, and what each key does.
import extra/term_ui as ui
import ./app { App }
import ./calendar
import ./grid_page
import ./palette

pub fn show(edit app: App, now: Moment) {
  // A message stays until the next key.
  ui.intercept_keys(_ => {
    app.message.clear()
    false
  })

  ui.label(calendar.night_name(app.evening), style: palette.strong, align: :right)
  grid_page.show(edit app)
  if app.message.is_empty() {
    ui.label(grid_page.hint(app), style: palette.accent)
  } else {
    ui.text(app.message, style: palette.for_level(:caution))
  }

  if app.draft is not none { return show_draft(edit app) }
  if app.proposal is none { handle_keys(edit app, now) } else { handle_proposal(edit app, now) }
  ui.key_help()
}

// There's no q here, since it wouldn't be clear whose timers it printed.
fn handle_proposal(edit app: App, now: Moment) {
  if ui.is_pressed(:enter, help: "use this plan") { app.accept(now) }
  if ui.is_pressed(:escape, help: "keep my hours") { app.discard() }
}

fn handle_keys(edit app: App, now: Moment) {
  ui.on_event(event => {
    match event {
      :key(:char(char), :plain) if char is '0'..='9' | '-' => app.draft = "{char}"
      :paste(text) => app.draft = text.words().list().join(" ")
      else => return false
    }

    true
  })

  if ui.is_pressed(:char('[')) { app.change_night(-1) }
  if ui.is_pressed(:char(']')) { app.change_night(1) }
  if ui.is_pressed(:char('p'), help: "plan") { app.propose(now) }
  if ui.is_pressed(:char('q'), help: "print and quit") { ui.quit() }
}

fn show_draft(edit app: App) {
  ui.row(gap: 1, () => {
    ui.label("›", style: palette.accent)
    var typed = app.draft else return
    is_entered = ui.text_input("draft", edit typed)
    app.draft = typed
    if is_entered { app.submit() }
    ui.label("Enter sets, Esc cancels", style: palette.muted)
  })

  if ui.is_pressed(:escape) { app.draft = none }
}
