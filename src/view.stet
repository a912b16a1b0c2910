// What the screen shows, and what each key does.
import extra/term_ui as ui
import ./app { App, Page }
import ./calendar
import ./entry
import ./form_page
import ./grid_page
import ./help_page
import ./palette

// Returns true when the user asks to print the timers and quit.
pub fn show(edit app: App, now: Moment) -> Bool {
  // A message stays until the next key.
  ui.intercept_keys(_ => {
    app.message.clear()
    false
  })

  show_heading(app)

  // A crowded page is cut short before it pushes a message or a failed save off the screen.
  ui.column(height: :fill, () => match app.page {
    :grid => grid_page.show(edit app)
    :peaks | :home | :steps => form_page.show(edit app)
    :help => help_page.show()
  })

  // A message takes the hint's place, but a repeat always names its night.
  if not app.message.is_empty() { ui.text(app.message, style: palette.for_level(:caution)) }
  if app.message.is_empty() or app.proposal?.origin is some(:repeated(_)) {
    ui.label(hint(app), style: palette.accent)
  }

  if app.draft is not none {
    show_draft(edit app)
    return false
  }

  has_proposal = app.proposal is not none
  if has_proposal { handle_proposal(edit app, now) } else { handle_keys(edit app, now) }

  // There's no q beside a proposal, since it wouldn't be clear whose timers it printed.
  wants_to_quit = not has_proposal and ui.is_pressed(:char('q'), help: "print and quit")
  ui.key_help()
  wants_to_quit
}

fn show_heading(app: App) {
  ui.row(() => {
    for page in Page.all {
      if page == app.page {
        ui.label("[{page.title}]", style: palette.accent)
      } else {
        ui.label(" {page.title} ")
      }
    }

    ui.spacer()
    ui.label(calendar.night_name(app.evening), style: palette.strong)
  })
}

fn hint(app: App) -> Text {
  if app.field() is some(field) { return form_page.hint(field) }
  if app.page is :grid { grid_page.hint(app) } else { "" }
}

fn handle_proposal(edit app: App, now: Moment) {
  if ui.is_pressed(:enter, help: "use this plan") { app.accept(now) }
  if ui.is_pressed(:escape, help: "keep my hours") { app.discard() }
}

fn handle_keys(edit app: App, now: Moment) {
  if app.page is not :help { handle_changes(edit app) }
  if app.page is :grid and ui.is_pressed(:char('[')) { app.change_night(-1) }
  if app.page is :grid and ui.is_pressed(:char(']'), help: "next night") { app.change_night(1) }
  if ui.is_pressed(:tab, help: "next page") { app.turn_page(1) }
  if ui.is_pressed(:tab, mods: :shift) { app.turn_page(-1) }
  if ui.is_pressed(:char('p'), help: "plan") { app.propose(:best_plan, now) }
  if ui.is_pressed(:char('r'), help: "as before") { app.propose(:repeat, now) }
}

fn handle_changes(edit app: App) {
  if ui.is_pressed(:char(' '), help: space_help(app)) { app.toggle() }
  if ui.is_pressed(:delete) { app.erase() }
  if app.page is not :steps and ui.is_pressed(:backspace) { app.erase() }
  ui.on_event(event => {
    match event {
      :key(:char(char), :plain) if char is '0'..='9' | '-' => app.draft = "{char}"
      :key(:char('.' | ','), :plain) => app.draft = "0."
      :paste(text) => app.draft = entry.with_paste("", text)
      else => return false
    }

    true
  })
}

fn space_help(app: App) -> Str {
  match app.field() {
    some(:continuous(_)) => "yes/no"
    some(:step(_)) => "aim"
    some(_) => ""
    none => if app.row() is :appliance(_) { "on/off" } else { "repeat" }
  }
}

fn show_draft(edit app: App) {
  // The input would put a paste at its cursor, and lose the ends of its cells.
  ui.intercept_keys(event => {
    :paste(text) = event else return false
    app.draft = entry.with_paste(app.draft else return false, text)
    true
  })

  ui.row(gap: 1, () => {
    ui.label("›", style: palette.accent)
    var typed = app.draft else return
    is_entered = ui.text_input("draft", edit typed)
    app.draft = typed
    if is_entered { app.submit() }
    ui.label("Enter sets, Esc cancels", style: palette.muted)
  })

  if ui.is_pressed(:escape) { app.draft = none }
}

pub fn show_save_error(reason: Str) {
  ui.text("Not saved: {reason}", style: palette.for_level(:danger))
}

// Says that the file has been read again. Returns true when the user goes on.
pub fn show_reload(has_lost_changes: Bool) -> Bool {
  var goes_on = false
  ui.dialog("reloaded", "The file was changed elsewhere", () => {
    ui.text("It has been read again.")
    if has_lost_changes {
      ui.text("Your changes that hadn't been saved are gone.")
      ui.text("Please enter them once more.")
    }

    if ui.is_pressed(:escape, help: "go on") { goes_on = true }
    ui.key_help()
  })

  goes_on
}
