import sim
import system { FakeDisk }
import tasks
import ./example
import ./helpers { evening, moment }
import ./home

with Fs, Disk, FileInfo, FileControl = FakeDisk.new()

// Saves as a copy of the program does that last read `before`.
fn save(path: Path, before: Household, after: Household) {
  var saved = Saved { household: before }
  saved.update(path, after)
}

fn with_fuse(fuse: home.Rating) -> Household {
  var household = Household.new()
  household.home.fuse = fuse
  household
}

test "what's saved is read back" {
  expect load("home.json") is none

  var household = Household.new()
  household.tariff.aim = 2
  household.home.margin = 0.3
  household.peaks[evening("2027-01-03")] = 4.87
  household.prices[moment("2027-10-31T01:00:00Z")] = -1.05
  household.set_schedule(
    evening("2027-10-30"),
    List.filled(25, home.Usage { car: 2, heater: true }),
  )
  save("home.json", Household.new(), household)
  expect load("home.json") == household
}

test "a file from before there were aims has none, and no margin" {
  old_file = `
    {
      "home": {
        "fuse": 14.4,
        "car": {
          "charger": {"lowest": 1.4, "highest": 7.4},
          "stay": {"arrival": 17, "departure": 7},
          "need": 20,
          "is_continuous": false
        },
        "heater": {"power": 2, "is_continuous": false},
        "dishwasher": {"power": 1.2, "is_continuous": true}
      },
      "tariff": {"steps": [{"from": 0, "fee": 130}]},
      "peaks": {}, "prices": [], "usage": []
    }
    `
  Fs.files["home.json"] = copy old_file.bytes
  household = load("home.json") else panic("the file is there")
  expect household.tariff.aim is none and household.home.margin == 0
}

test "of two copies that save at once, one wins and the other is told" {
  fuses: List<home.Rating> = [8, 9]
  winners = simulate(only: [], () => tasks.map(fuses, fuse => {
    save("home.json", Household.new(), with_fuse(fuse)) catch ChangedElsewhere(other) {
      return other.found.home.fuse
    }

    fuse
  }))

  expect winners.all(fuse => load("home.json")?.home.fuse == fuse)
}

// Each of these makes, changes or clears a different entry of the example's.
fn with_change(take household: Household, change: Int) -> Household {
  hour = moment("2026-01-14T17:00:00+01:00")
  match change {
    0 => household.home.fuse = 9
    1 => household.tariff.aim = 2
    2 => household.peaks[evening("2026-01-20")] = 4
    3 => _ = household.peaks.swap_remove(evening("2026-01-01"))
    4 => household.prices[hour] = 1
    5 => _ = household.prices.swap_remove(hour + 1h)
    else => household.usage[hour].car = 2
  }

  household
}

test "a change is only lost if the other copy hasn't made it too" {
  (mine, theirs) = (each(0..7), each(0..7))
  saved = Saved { household: example.family() }
  current = with_change(example.family(), mine)
  found = with_change(example.family(), theirs)
  expect saved.would_lose(current, found) == (mine != theirs)
  expect not saved.would_lose(current, with_change(found, mine))
  expect not saved.would_lose(example.family(), found)
}

test "undoing a change whose save failed is only lost if that save got through" {
  undone = each(1..7)
  saved = Saved { household: example.family(), unconfirmed: with_change(example.family(), undone) }
  found = with_change(example.family(), 0)
  expect not saved.would_lose(example.family(), found)
  expect saved.would_lose(example.family(), with_change(found, undone))
}

test "a file that breaks a rule is neither read nor overwritten" {
  (good, bad) = each(
    (`"fuse":14.4`, `"fuse":-1`),
    (`"lowest":1.4`, `"lowest":9`),
    (`"arrival":17`, `"arrival":8`),
    (`"fee":210`, `"fee":1`),
    (`"steps"`, `"aim":3,"steps"`),
    (`"peaks"`, `"peeks"`),
  )
  damaged = json.encode(Household.new()).replace(good, bad)
  Fs.files["home.json"] = copy damaged.bytes
  expect load("home.json") fails json.Error { .. }
  expect save("home.json", Household.new(), with_fuse(9)) fails json.Error { .. }
  expect Fs.files["home.json"] == damaged
}

test "after a crash or a failing disk, the file has the old entries or the new" {
  save("home.json", Household.new(), with_fuse(8))
  simulate(() => sim.with_crashes(() => {
    save("home.json", with_fuse(8), with_fuse(9)) catch _ {}
  }))

  Disk.restart(Sim.below(9))
  found = json.decode_saved<Household>(Fs.files["home.json"])
  expect found == with_fuse(8) or found == with_fuse(9)
}

test "a copy's own failed saves are never taken for another's, or for saves that worked" {
  save("home.json", Household.new(), with_fuse(8))
  var saved = Saved { household: with_fuse(8) }
  fuses: List<home.Rating> = [9, 10, 8, 11, 8]
  simulate(
    () => for fuse in fuses {
      saved.update("home.json", with_fuse(fuse)) catch io.Error(_) {}
      in_file = json.decode_saved<Household>(Fs.files["home.json"])
      expect fuses.all(
        other => not saved.surely_has(with_fuse(other)) or in_file == with_fuse(other)
      )
    }
  )
}
