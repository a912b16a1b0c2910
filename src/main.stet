// underpeak [FILE] [--night DATE] [--timers] [--example]
//
// Shows the grid until the user quits, and saves their entries as they change. Then prints the
// timer settings.
import cli
import io
import screen_io { ScreenIo }
import terminal
import extra/term_ui as ui
import ./app { App }
import ./calendar { Evening }
import ./example
import ./household { Household }
import ./palette
import ./storage { ChangedElsewhere, Saved }
import ./timers
import ./view

// Nothing writes the file without first checking what it holds.
claim never uses files except [storage.load, storage.Saved.update]

// Weighs cheap hours against the monthly peak fee, and plans the car's charging.
data Options {
  file: cli.File?,  // where your entries are kept (default: underpeak.json)
  night: Evening?,  // open the night that begins on DATE, such as 2027-01-31
  timers: Bool,     // just print the night's timer settings
  example: Bool,    // try a made-up family, and save nothing
} where not (example and file is not none), "--example doesn't use a FILE"

Options is cli.Cli { file as "FILE", night as "--night DATE" }

// How long the program has to finish after a signal such as SIGTERM.
const time_to_stop = 5s
const save_interval = 250ms

type Failure { message: LogLine }

// The file has been read again, and the user has yet to see that.
data Reload { has_lost_changes: Bool }

type State {
  app: App,
  saved: Saved?,  // This is none for the example, which has no file.
  save_error: Text? = none,
  check_error: Text? = none,  // Why q couldn't read the file.
  reloaded: Reload? = none,
}

fn open(options: Options, path: Path) -> State {
  if options.example {
    return State { app: App.new(example.family(), options.night else example.evening), saved: none }
  }

  found = storage.load(path) catch e { fail Failure { message: "can't read your entries: {e}" } }
  if options.timers and found is none {
    fail Failure { message: "there are no entries in {path.display()}" }
  }

  household = found else Household.new()
  evening = options.night
    else calendar.coming_night(Clock.now(), household.home.car.stay.departure)
    else fail Failure { message: "the computer's clock is wrong, so choose a date with --night" }
  State { app: App.new(household, evening), saved: Saved { household } }
}

fn State.has_changes(self) -> Bool {
  @saved is some(saved) and not saved.surely_has(@app.household)
}

fn State.save(edit self, path: Path) {
  if not @has_changes() { return }
  if edit @saved is some(saved) { saved.update(path, @app.household) }
}

fn State.save_or_print(edit self, path: Path) {
  @save(path) catch e {
    Console.print(storage.file_text(@app.household))
    fail Failure { message: "can't save your entries, so they're printed above: {e}" }
  }
}

// A save that fails is tried again, and the screen says so until one works.
fn State.autosave(edit self, path: Path) {
  if not @has_changes() {
    @save_error = none
  } else if ui.every("save", save_interval) {
    @save(path) catch e {
      match e {
        ChangedElsewhere(other) => @reload(other.found)
        else => @save_error = "Not saved: {e}"
      }
    }
  }

  if @save_error is some(error) { ui.text(error, style: palette.for_level(:danger)) }
  if @reloaded is some(reload) {
    ui.dialog("reloaded", "The file was changed elsewhere", () => {
      ui.text("It has been read again.")
      if reload.has_lost_changes {
        ui.text("Your changes that hadn't been saved are gone.")
        ui.text("Please enter them once more.")
      }

      if ui.is_pressed(:escape, help: "go on") { @reloaded = none }
      ui.key_help()
    })
  }
}

fn State.reload(edit self, found: Household) {
  has_lost_changes =
    @app.draft is not none or (@saved is some(saved) and saved.would_lose(@app.household, found))
  self = State {
    app: App.new(found, @app.evening),
    saved: Saved { household: found },
    reloaded: Reload { has_lost_changes },
  }
}

// Closes the screen, unless another copy has changed the file. Then it's read again.
fn State.quit(edit self, path: Path) {
  @save(path) catch _ {}  // The check finds a conflict, and `interact` reports any other failure.
  if @saved is some(saved) {
    saved.check(path, @app.household) catch e {
      match e {
        ChangedElsewhere(other) => return @reload(other.found)
        else => @check_error = "{e}"
      }
    }
  }

  ui.quit()
}

fn State.print_timers(self) {
  Console.print(timers.sheet(@app.night()))
  if @check_error is some(error) {
    Console.print(
      "\nThese are the grid's timers, but underpeak couldn't check them against the file:\n{error}"
    )
  }
}

// Takes over the terminal, runs the view until it ends, and then puts the terminal back.
fn run_on_screen(edit state: State, path: Path) -> ui.Ending {
  options = ui.Options { uses_mouse: false, uses_alt: false }
  (ending, received) = terminal.full_screen(time_to_stop, screen => with ScreenIo = screen.io() {
    ui.run(edit state, options, (edit draft, edit provider) => with ui.View = edit provider {
      if view.show(edit draft.app, Clock.now()) { draft.quit(path) }
      draft.autosave(path)
    })
  })

  // If a signal stopped the program, it exits by that signal once main has returned.
  if received is some(signal) { Signals.exit_with_signal(signal) }
  ending
}

fn run(options: Options) -> u8 {
  path: Path = options.file?.path() else "underpeak.json"
  var state = open(options, path)
  if not options.timers and interact(edit state, path) is :interrupted {
    return 130  // This is how a shell reports Ctrl-C.
  }

  state.print_timers()
  0
}

// Runs the screen, and saves the last changes however that ends.
fn interact(edit state: State, path: Path) -> ui.Ending {
  ending = run_on_screen(edit state, path) catch e {
    state.save_or_print(path)
    fail Failure { message: "can't use the terminal: {e}" }
  }

  state.save_or_print(path) catch failure {
    // A file that can't be read can't be saved either, but q still prints the timers.
    if state.check_error is not none { state.print_timers() }
    fail failure
  }

  ending
}

fn main() -> u8 {
  options = cli.read<Options>("underpeak") catch e { return cli.report(e) }
  run(options) catch failure { io.report(1, "underpeak: {failure.message}") }
}
