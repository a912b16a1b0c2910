// These tests run the real main on a simulated machine, where waiting takes no time.
import json
import tasks
import extra/tui
import server/scenarios {
  CommandResult, HostProcess, becomes_true, main_host, power_loss, read_file, run_command,
  start_command, write_file,
}
import ./helpers
import ./home { Usage }
import ./sitting { backspace, ctrl_c, delete, down, end_key, escape, home_key, left, right }
import ./units { Price }

fn on_machine(scene: fn()) { scenarios.run(main, autostart: false, scene) }

fn screen(program: HostProcess) -> Text {
  var pane = tui.Pane.new(80, 24, 0)
  _ = pane.push(program.terminal_output().bytes)
  pane.frame(0).text()
}

// Types the keys, and waits for the screen to show the text.
fn press(program: HostProcess, keys: Str, expected: Str) {
  program.type_text(keys)
  expect becomes_true(1s, () => screen(program).contains(expected))
}

fn start(arguments: Str = "--night 2027-01-08") -> HostProcess {
  program = start_command(arguments, has_terminal: true)
  press(program, "", "Dishwasher")
  program
}

fn saved_household() -> Household {
  json.decode_saved<Household>(read_file("underpeak.json") else return Household.new())
}

fn saved_prices() -> List<Price> { saved_household().prices.values() }

test "entries are there in the next run, however the program ended" with scenarios {
  way = each("q", "Ctrl-C", "SIGTERM", "SIGHUP", "SIGKILL")
  on_machine(() => {
    program = start()
    press(program, "777\r", "Price at Fri 18:00")
    match way {
      "q" => program.type_text("q")
      "Ctrl-C" => program.type_text(ctrl_c)
      "SIGTERM" => program.signal(:term)
      "SIGHUP" => program.signal(:hup)
      else => {
        _ = tasks.sleep(1s)
        program.signal(:kill)
      }
    }

    expect program.wait_for_exit(10s) == match way {
      "q" => 0
      "Ctrl-C" => 130
      "SIGTERM" => 143
      "SIGHUP" => 129
      else => 137
    }

    press(start(), "", "777")
  })
}

test "a day that two nights touch has one peak, in its own month, also after a restart"
    with scenarios {
  on_machine(() => {
    february = "February fee   210.00 kr  step 2–5 kW: peaks 8.00, 1.00 average 4.50"
    program = start("--night 2027-01-31")
    press(program, "{down}{down}{right.repeat(8)}7.0\r", "Car at Mon 02:00")
    press(program, "]{left.repeat(4)}6.0\r", "Car at Mon 23:00")
    press(program, "", february)
    program.type_text("q")
    expect program.wait_for_exit(10s) == 0

    restarted = start("--night 2027-02-01")
    press(restarted, "", february)
    press(restarted, "[[", "January fee    130.00 kr  step 0–2 kW: peaks 1.00, 1.00 average 1.00")
  })
}

fn shows_ceiling(program: HostProcess, evening: Str, morning: Str) {
  press(program, "", "Ceiling   " + "  {evening}".repeat(7) + "  {morning}".repeat(7))
}

test "the aim and the margin set each night's ceiling, and outlast a restart" with scenarios {
  on_machine(() => {
    program = start("--night 2027-01-29")
    program.type_text("\t{down.repeat(2)}4.61\r{down.repeat(3)}4.38\r{down.repeat(2)}4.22\r")
    program.type_text("\t\t{down} \t\t")
    shows_ceiling(program, "4.9", "4.9")
    program.type_text("]")
    shows_ceiling(program, "5.1", "5.1")
    program.type_text("]")
    shows_ceiling(program, "6.0", "4.9")

    _ = tasks.sleep(1s)
    expect run_command("--timers --night 2027-01-31").stdout
      .contains("January's ceiling is 6.0 kW.\nFebruary's ceiling is 4.9 kW.\n")
    program.type_text("\t\t{end_key}0.3\rq")
    expect program.wait_for_exit(10s) == 0

    restarted = start("--night 2027-01-29")
    shows_ceiling(restarted, "4.6", "4.6")
    press(restarted, "\t\t\t{end_key}1\r", "1–2 kW")
    expect screen(restarted).lines().any(line => line.contains("2–5 kW") and line.contains("aim"))

    restarted.type_text("{home_key}{down.repeat(3)}{delete}\t\t")
    shows_ceiling(restarted, "9.6", "9.6")
    press(restarted, "\t\t\t{down.repeat(2)}{delete}", "The aim has been cleared")
  })
}

test "the example runs as README.md shows" with scenarios {
  on_machine(() => {
    program = start("--example")
    press(program, "", "This night     223.04 kr")
    program.type_text("p\rq")
    expect program.wait_for_exit(10s) == 0
    expect printed_by(program).trim() == """
      Timer settings, Wed 14 Jan to Thu 15 Jan 2026

      Car           Thu 00:00  on at 5.0 kW
                    Thu 01:00  change to 3.0 kW
                    Thu 04:00  change to 5.0 kW
                    Thu 05:00  change to 3.0 kW
                    Thu 06:00  off
      Water heater  Thu 01:00  on
                    Thu 04:00  off
      Dishwasher    Wed 22:00  on
                    Thu 00:00  off

      The car has its 22.0 kWh by 07:00.
      The appliances don't raise the monthly fee.
      Noon to noon adds 84.53 kr to the bill.
      """
  })
}

test "the example saves nothing" with scenarios {
  on_machine(() => {
    program = start("--example")
    program.type_text("777\rq")
    expect program.wait_for_exit(10s) == 0 and read_file("underpeak.json") is none
  })
}

test "a second copy doesn't overwrite the first one's entries, and says so" with scenarios {
  on_machine(() => {
    (first, second) = (start(), start())
    first.type_text("111\r")
    _ = tasks.sleep(1s)
    press(second, "222\r", "changed elsewhere")
    expect saved_prices() == [111]

    press(second, "{escape}{right}222\rq", "")
    expect second.wait_for_exit(10s) == 0 and saved_prices() == [111, 222]
  })
}

const end_of_full_screen = "\x1b[?1049l"

// Returns what was printed after the screen was put away.
fn printed_by(program: HostProcess) -> Text {
  output = program.terminal_output().replace("\r", "")
  output.cut_text(end_of_full_screen).1 else ""
}

test "q in a copy that was left open reads the file again, and prints nothing" with scenarios {
  on_machine(() => {
    first = start()
    first.type_text("{down}{down} ")
    _ = tasks.sleep(1s)
    second = start()
    second.type_text("{down}{down} {right}{right} q")
    expect second.wait_for_exit(10s) == 0
    left_by_second = read_file("underpeak.json")

    press(first, "q", "The file was changed elsewhere")
    expect not screen(first).contains("gone") and printed_by(first) == ""

    press(first, escape, "Car          ·    ·   7.4   ·")
    first.type_text("q")
    expect first.wait_for_exit(10s) == 0
    expect printed_by(first).contains("19:00  on at 7.4 kW")
    expect not printed_by(first).contains("17:00  on")
    expect read_file("underpeak.json") == left_by_second
  })
}

const unchecked = "couldn't check them against the file"

test "if the file can't be read, q prints the timers and says that they're unchecked"
    with scenarios {
  on_machine(() => {
    program = start()
    program.type_text("{down}{down} ")
    _ = tasks.sleep(1s)
    write_file("underpeak.json", "half edited")
    program.type_text("q")
    expect program.wait_for_exit(10s) == 0
    expect printed_by(program).contains("17:00  on at 7.4 kW")
    expect printed_by(program).contains(unchecked)
    expect read_file("underpeak.json") == "half edited"
  })
}

test "if the file has been removed, q just prints the timers, and doesn't write it again"
    with scenarios {
  on_machine(() => {
    program = start()
    program.type_text("{down}{down} ")
    _ = tasks.sleep(1s)
    sheet = timers.sheet(saved_household().night(helpers.evening("2027-01-08")))
    main_host().edit_disk(disk => _ = disk.files.swap_remove("underpeak.json"))

    program.type_text("q")
    expect program.wait_for_exit(10s) == 0
    expect sheet.contains("17:00  on at 7.4 kW") and printed_by(program).trim() == sheet
    expect read_file("underpeak.json") is none
  })
}

test "of three copies that change the file at once, each is either saved or told" with scenarios {
  on_machine(() => {
    copies = [start(), start(), start()]
    for index, program in copies { program.type_text(right.repeat(index) + "{index + 1}\r") }
    _ = tasks.sleep(2s)

    [kept] = saved_prices() else panic("just one of them should have been saved")
    for index, program in copies {
      expect screen(program).contains("changed elsewhere") == (kept != units.Ore(index + 1))
    }
  })
}

test "a save that fails is shown and tried again, and at the end the entries are printed"
    with scenarios {
  on_machine(() => {
    program = start()
    main_host().edit_disk(disk => disk.free_bytes = 0)
    press(program, "111\r", "Not saved")
    main_host().edit_disk(disk => disk.free_bytes = 1 << 20)
    _ = tasks.sleep(1s)
    expect saved_prices() == [111] and not screen(program).contains("Not saved")

    main_host().edit_disk(disk => disk.free_bytes = 0)
    program.type_text("222,5\rq")
    expect program.wait_for_exit(10s) == 1
    output = program.terminal_output()
    printed = output[output.find_or_end('{')..(output.find_last('}') else 0) + 1]
    expect json.decode_saved<Household>(printed).prices.values() == [111, 222.5]
  })
}

type Trouble = no_trouble | full_disk | damaged_file

test "only q prints the timers, and after a failed save only if the file can't be read"
    with scenarios {
  (key, trouble, exit_code, has_entries, has_timers) = each(
    ("q", Trouble.no_trouble, 0, false, true),
    ("q", Trouble.full_disk, 1, true, false),
    ("q", Trouble.damaged_file, 1, true, true),
    (ctrl_c, Trouble.no_trouble, 130, false, false),
    (ctrl_c, Trouble.full_disk, 1, true, false),
    (ctrl_c, Trouble.damaged_file, 1, true, false),
  )
  on_machine(() => {
    program = start()
    if trouble is :full_disk { main_host().edit_disk(disk => disk.free_bytes = 0) }
    if trouble is :damaged_file { write_file("underpeak.json", "half edited") }
    program.type_text("111\r{key}")
    expect program.wait_for_exit(10s) == exit_code
    expect printed_by(program).contains(`"prices"`) == has_entries
    expect printed_by(program).contains("Timer settings") == has_timers
    expect printed_by(program).contains(unchecked) == (has_entries and has_timers)
  })
}

test "a save that fails at q is tried once more" with scenarios {
  failing_step = each(0..8)
  on_machine(() => {
    program = start()
    main_host().edit_disk(disk => disk.failing_changes = [failing_step])
    program.type_text("111\rq")
    expect program.wait_for_exit(10s) == 0 and saved_prices() == [111]
    expect printed_by(program).trim()
      == timers.sheet(saved_household().night(helpers.evening("2027-01-08")))
  })
}

// A month's last night with every kind of warning that needs no aim.
fn crowded_household() -> Household {
  evening = helpers.evening("2027-01-31")
  var household = Household.new()
  household.home.car.stay.arrival = 5
  household.home.car.is_continuous = true
  household.peaks[evening] = 1
  for hour in calendar.hours_of(evening) {
    household.usage[hour.start] = Usage { other: 3, car: if hour.clock % 2 == 0 { 99 } else { 0 } }
  }

  household
}

const other_warnings: List<Text> = [
  "Over the 14.4 kW main fuse",
  "The car is 12.6 kWh short",
  "The charger can't give",
  "Other use alone raises the monthly fee by 80.00 kr.",
  "has a pause: Car.",
  "The car isn't plugged in",
  "Left out of the bill",
]

fn screen_after_failed_save(household: Household) -> Text {
  write_file("underpeak.json", storage.file_text(household))
  program = start("--night 2027-01-31")
  main_host().edit_disk(disk => disk.free_bytes = 0)
  press(program, "111\r", "Not saved")
  screen(program)
}

test "every kind of warning and a failed save are seen at once, on a month's last night"
    with scenarios {
  on_machine(() => {
    page = screen_after_failed_save(crowded_household())
    for words in other_warnings + ["Step up: the monthly fee rises by 2480.00 kr", "January fee"] {
      expect page.contains(words)
    }
  })
}

test "the ceiling's warning is seen too, and a lost aim doesn't push out any warning"
    with scenarios {
  on_machine(() => {
    var household = crowded_household()
    household.tariff.aim = 0
    page = screen_after_failed_save(household)
    for words in other_warnings + ["Step up: the monthly fee rises by", "Over the ceiling at"] {
      expect page.contains(words)
    }

    expect run_command("--timers --night 2027-01-31").stdout
      .contains("January can't stay in 0–2 kW, so its aim is 2–5 kW.")
  })
}

test "a reload after failed saves doesn't pass off several lost changes as one" with scenarios {
  on_machine(() => {
    program = start()
    write_file("underpeak.json", "half edited")
    press(program, "111\r222\r333\r", "Not saved")

    var mended = Household.new()
    mended.home.fuse = 9
    write_file("underpeak.json", storage.file_text(mended))
    press(program, "", "changed elsewhere")
    expect saved_prices() == []
    expect screen(program).contains("changes that hadn't been saved")
  })
}

// What can happen while a copy is open. Only `enter` is done in that copy.
type Turn = enter | damage | repair | change_elsewhere(Change)
type Change = add_price | move_car | raise_fuse
type FewTurns = List<Turn> where it.size <= 6
type Turns = List<Turn> where it.size <= 10

// The file, as others see it. `household` is what's there when it isn't damaged.
data SharedFile { household: Household, is_damaged: Bool = false }

const first_hour = helpers.moment("2027-01-08T12:00:00+01:00")

// Two copies that both use this enter the same prices in the same order, so they sometimes agree.
fn add_price(edit household: Household) {
  household.prices[first_hour + 1h * household.prices.size] = 50
}

// Does to the file what others do in the turn with this index.
fn SharedFile.take_turn(edit self, turn: Turn, index: Size) {
  match turn {
    :enter => return
    :damage | :repair => {}
    :change_elsewhere(:add_price) => add_price(edit @household)
    :change_elsewhere(:move_car) => @household.usage[first_hour + 1h * index] = Usage { car: 2 }
    :change_elsewhere(:raise_fuse) => @household.home.fuse += 1
  }

  @is_damaged = turn is :damage
  contents = if @is_damaged { Text("half edited") } else { storage.file_text(@household) }
  write_file("underpeak.json", contents)
}

test "whatever others do to the file, an entry is saved or its loss is announced" (turns: Turns)
    with scenarios {
  on_machine(() => {
    var file = SharedFile { household: Household.new() }, unsaved = List<Price>()
    write_file("underpeak.json", storage.file_text(file.household))
    program = start()
    for index, turn in turns + [:repair] {
      if turn is :enter {
        program.type_text("{home_key}{right.repeat(index)}{index}\r")
        unsaved.push(units.Ore(index))
      }

      file.take_turn(turn, index)
      _ = tasks.sleep(1s)
      if file.is_damaged {
        expect screen(program).contains("Not saved") == not unsaved.is_empty()
        continue
      }

      kept = file.household.prices.values()
      file.household = json.decode_saved<Household>(read_file("underpeak.json") else "")
      is_dropped = screen(program).contains("changes that hadn't been saved")
      expect file.household.prices.values() == if is_dropped { kept } else { kept + unsaved }
      if is_dropped { program.type_text(escape) }
      unsaved.clear()
      _ = tasks.sleep(1s)
    }
  })
}

test "q finds another copy's change even on a full disk, and says whether mine are gone"
    with scenarios {
  is_undone = each(false, true)
  on_machine(() => {
    program = start()
    main_host().edit_disk(disk => disk.free_bytes = 0)
    press(program, "111\r", "Not saved")
    if is_undone {
      press(program, "{left}{backspace}", "no price yet: all hours")
    }

    write_file("underpeak.json", storage.file_text(crowded_household()))
    press(program, "q", "The file was changed elsewhere")
    expect screen(program).contains("are gone") == not is_undone
  })
}

test "a number that's being typed when the file is read again is said to be gone" with scenarios {
  on_machine(() => {
    program = start()
    var elsewhere = crowded_household()
    add_price(edit elsewhere)
    write_file("underpeak.json", storage.file_text(elsewhere))
    press(program, "{home_key}50\r7", "are gone")
  })
}

// An open copy and its file, as they should be.
data Copies { shown: Household, last_read: Household, file: SharedFile }

fn Copies.agreeing_on(household: Household) -> Copies {
  Copies { shown: household, last_read: household, file: SharedFile { household } }
}

fn Copies.enter(edit self, program: HostProcess) {
  program.type_text("{home_key}{right.repeat(@shown.prices.size)}50\r")
  add_price(edit @shown)
}

fn Copies.is_in_conflict(self) -> Bool {
  not @file.is_damaged and @file.household != @last_read and @file.household != @shown
}

fn Copies.expect_a_reload(edit self, program: HostProcess) {
  press(program, "", "The file was changed elsewhere")
  expect screen(program).contains("are gone") == (@shown.prices.size > @file.household.prices.size)
  expect printed_by(program) == ""

  program.type_text(escape)
  _ = tasks.sleep(1s)
  self = Copies.agreeing_on(@file.household)
}

test "whatever others do to the file, q prints its timers, reads it again or says that it can't" (
  turns: FewTurns,
  ends_with_an_entry: Bool,
) with scenarios {
  set_time_limit(120s)
  on_machine(() => {
    var copies = Copies.agreeing_on(Household.new())
    program = start()
    for index, turn in turns {
      if turn is :enter { copies.enter(program) }
      copies.file.take_turn(turn, index)
      _ = tasks.sleep(1s)
      if copies.file.is_damaged or copies.shown == copies.last_read { continue }
      if copies.is_in_conflict() { copies.expect_a_reload(program) }
      copies = Copies.agreeing_on(copies.shown)
    }

    if ends_with_an_entry { copies.enter(program) }
    program.type_text("q")
    if copies.is_in_conflict() {
      copies.expect_a_reload(program)
      program.type_text("q")
    }

    is_unsaved = copies.file.is_damaged and copies.shown != copies.last_read
    expect program.wait_for_exit(10s) == if is_unsaved { 1 } else { 0 }
    printed = printed_by(program)
    expect printed.contains(timers.sheet(copies.shown.night(helpers.evening("2027-01-08"))))
    expect printed.contains(unchecked) == copies.file.is_damaged
    expect printed.contains(storage.file_text(copies.shown)) == is_unsaved
    if copies.file.is_damaged {
      expect read_file("underpeak.json") == "half edited"
    } else {
      expect saved_household() == copies.shown
    }
  })
}

// A save can fail after its file is in place, when the folder is synced.
test "whichever step of a save fails, the next change is kept too" with scenarios {
  failing_step = each(0..8)
  (keys, prices) = each(("{left}{backspace}", List<Price>()), ("222\r", [111, 222]))
  on_machine(() => {
    write_file("underpeak.json", storage.file_text(Household.new()))
    program = start()
    main_host().edit_disk(disk => disk.failing_changes = [failing_step])
    press(program, "111\r", "Price at Fri 18:00")
    _ = becomes_true(1s, () => screen(program).contains("Not saved"))

    program.type_text(keys)
    _ = tasks.sleep(1s)
    expect saved_prices() == prices
    expect not screen(program).contains("Not saved") and not screen(program).contains("elsewhere")
  })
}

test "a change is on the disk within a second, and outlasts a power cut" with scenarios {
  on_machine(() => {
    program = start()
    press(program, "111\r", "Price at Fri 18:00")
    _ = tasks.sleep(1s)
    power_loss()
    expect saved_prices() == [111]
  })
}

test "it says why it can't start" with scenarios {
  on_machine(() => {
    write_file("list.txt", "milk")
    damaged = run_command("list.txt")
    expect damaged.exit_code == 1 and damaged.stderr.contains("can't read your entries")
    expect read_file("list.txt") == "milk"

    piped = run_command("")
    expect piped.exit_code == 1 and piped.stderr.contains("can't use the terminal")
    expect run_command("--timers typo.json")
      == CommandResult { exit_code: 1, stderr: "underpeak: there are no entries in typo.json\n" }
    expect run_command("--night 9999-12-31").exit_code == 2
    expect run_command("--example list.txt").exit_code == 2
  })
}

test "an accepted plan's timers are printed at the end, and again on request" with scenarios {
  on_machine(() => {
    program = start()
    press(program, "90 90 90 90 90 90 90 10 20 30 40 50 60 70\rp", "Proposed plan")
    program.type_text("\rq")
    expect program.wait_for_exit(10s) == 0

    sheet = run_command("--timers --night 2027-01-08").stdout
    expect sheet.contains("Car           Sat 00:00  on at 7.4 kW\n")
    expect sheet.contains("The car has its 20.0 kWh by 07:00.")
    expect program.terminal_output().replace("\r", "").ends_with(sheet)
  })
}

test "a plan that falls short says so on the screen, at the end and on request" with scenarios {
  on_machine(() => {
    program = start()
    shortfall = "The car is 46.4 kWh short at 07:00: it gets 103.6 of 150.0 kWh."
    press(program, "9 9 9 9 9 9 9 9 9 9 9 9 9 9\r\t\t150\rp", shortfall)
    program.type_text("\rq")
    expect program.wait_for_exit(10s) == 0

    sheet = run_command("--timers --night 2027-01-08").stdout
    expect sheet.lines().has(shortfall)
    expect program.terminal_output().replace("\r", "").ends_with(sheet)
  })
}
