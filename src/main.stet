// underpeak [FILE] [--night DATE] [--timers] [--example]
//
// Shows the grid until the user quits, and saves their entries as they change. Then prints the
// timer settings.
import cli
import io
import json
import screen_io { ScreenIo }
import terminal
import extra/term_ui as ui
import ./app { App }
import ./calendar { Evening }
import ./example
import ./household { Household }
import ./storage { ChangedElsewhere, Saved }
import ./timers
import ./view

// Nothing writes the file without first checking what it holds.
claim never uses files except [storage.load, storage.Saved.update]

// Weighs cheap hours against the monthly peak fee, and plans the car's charging.
data Options {
  file: cli.File?,  // where your entries are kept (default: underpeak.json)
  night: Evening?,  // open the night that begins on DATE, such as 2027-01-31
  timers: Bool,     // just print the night's timer settings
  example: Bool,    // try a made-up family, and save nothing
} where not (example and file is not none), "--example doesn't use a FILE"

Options is cli.Cli { file as "FILE", night as "--night DATE" }

// How long the program has to finish after a signal such as SIGTERM.
const time_to_stop = 5s
const save_interval = 250ms

type Failure { message: LogLine }

// The file has been read again, and the user has yet to see that.
data Reload { has_lost_changes: Bool }

// Why the screen closed. This and the last save decide what `finish` prints.
type Ending =
  | quit
  | quit_unchecked(Text)  // q couldn't read the file, for this reason.
  | interrupted           // By Ctrl-C or a signal.
  | no_terminal(LogLine)

type State {
  app: App,
  path: Path,
  saved: Saved?,  // This is none for the example, which has no file.
  save_error: Text? = none,
  reloaded: Reload? = none,
  ending: Ending = :interrupted,  // Until q says otherwise.
}

fn main() -> u8 {
  options = cli.read<Options>("underpeak") catch e { return cli.report(e) }
  run(options) catch failure { io.report(1, "underpeak: {failure.message}") }
}

fn run(options: Options) -> u8 {
  var state = open(options)
  if options.timers {
    print_timers(state.app)
    return 0
  }

  ending = run_on_screen(edit state) catch e { :no_terminal("{e}") }
  state.finish(ending)
}

fn open(options: Options) -> State {
  path: Path = options.file?.path() else "underpeak.json"
  if options.example {
    app = App.new(example.family(), options.night else example.evening)
    return State { app, path, saved: none }
  }

  found = storage.load(path) catch e { fail Failure { message: "can't read your entries: {e}" } }
  if options.timers and found is none {
    fail Failure { message: "there are no entries in {path.display()}" }
  }

  household = found else Household.new()
  evening = options.night
    else calendar.coming_night(Clock.now(), household.home.car.stay.departure)
    else fail Failure { message: "the computer's clock is wrong, so choose a date with --night" }
  State { app: App.new(household, evening), path, saved: Saved { household } }
}

// Takes over the terminal, runs the view until it ends, and then puts the terminal back.
fn run_on_screen(edit state: State) -> Ending {
  options = ui.Options { uses_mouse: false, uses_alt: false }
  (how, received) = terminal.full_screen(time_to_stop, screen => with ScreenIo = screen.io() {
    ui.run(edit state, options, (edit draft, edit provider) => with ui.View = edit provider {
      if view.show(edit draft.app, Clock.now()) { draft.quit() }
      draft.autosave()
      draft.show_file_notices()
    })
  })

  // If a signal stopped the program, it exits by that signal once main has returned.
  if received is some(signal) { Signals.exit_with_signal(signal) }
  if how is :quit { state.ending } else { :interrupted }
}

// Handles q, which saves and checks the file, and then closes the screen for `finish` to print. If
// another copy has changed the file, the screen stays open, since these timers have been replaced.
fn State.quit(edit self) {
  // A save that fails leaves the changes unsaved, just as Ctrl-C may.
  if @attempt(State.save) is :read_again { return }

  @ending = match @attempt(State.check) {
    :done => :quit
    :failed(reason) => :quit_unchecked(reason)
    :read_again => return
  }

  ui.quit()
}

// Saves any changes that are left, however the screen closed, or else prints them. Then prints the
// timers if that was by q, and returns the exit code.
fn State.finish(edit self, ending: Ending) -> u8 {
  @save() catch e {
    Console.print(storage.file_text(@app.household))

    // A file that can't be read can't be saved either, but q still prints the timers.
    if ending is :quit_unchecked(reason) { print_unchecked_timers(@app, reason) }
    fail Failure { message: "can't save your entries, so they're printed above: {e}" }
  }

  match ending {
    :quit => print_timers(@app)
    :quit_unchecked(reason) => print_unchecked_timers(@app, reason)
    :interrupted => return 130  // This is how a shell reports Ctrl-C.
    :no_terminal(reason) => fail Failure { message: "can't use the terminal: {reason}" }
  }

  0
}

fn print_timers(app: App) { Console.print(timers.sheet(app.night())) }

fn print_unchecked_timers(app: App, reason: Str) {
  print_timers(app)
  Console.print(
    "\nThese are the grid's timers, but underpeak couldn't check them against the file:\n{reason}"
  )
}

// A save that fails is tried again, and the screen says so until one works.
fn State.autosave(edit self) {
  if not @has_changes() {
    @save_error = none
  } else if ui.every("save", save_interval) and @attempt(State.save) is :failed(reason) {
    @save_error = reason
  }
}

fn State.show_file_notices(edit self) {
  if @save_error is some(reason) { view.show_save_error(reason) }
  if @reloaded is some(reload) and view.show_reload(reload.has_lost_changes) { @reloaded = none }
}

type Outcome = done | failed(Text) | read_again

// Saves or checks the file while the screen is open. If another copy has changed it, it's read
// again.
fn State.attempt(
  edit self,
  job: fn(edit State) fails ChangedElsewhere | io.Error | json.Error,
) -> Outcome {
  job(edit self) catch e {
    ChangedElsewhere(other) = e else return :failed("{e}")
    @reload(other.found)
    return :read_again
  }

  :done
}

fn State.has_changes(self) -> Bool {
  @saved is some(saved) and not saved.surely_has(@app.household)
}

fn State.save(edit self) {
  if not @has_changes() { return }
  if edit @saved is some(saved) { saved.update(@path, @app.household) }
}

fn State.check(edit self) {
  if @saved is some(saved) { saved.check(@path, @app.household) }
}

fn State.reload(edit self, found: Household) {
  has_lost_changes =
    @app.draft is not none or (@saved is some(saved) and saved.would_lose(@app.household, found))
  self = State {
    app: App.new(found, @app.evening),
    path: @path,
    saved: Saved { household: found },
    reloaded: Reload { has_lost_changes },
  }
}
