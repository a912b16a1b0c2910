import ./drawn
import ./helpers { at, quiet_night }
import ./model
import ./units { Kw }

test "the sheet has every timer, and any shortfall" {
  var night = quiet_night(past_peaks: [6, 6, 6])
  night.hours[at(23)].usage.car = 3
  for clock in [0, 1] { night.hours[at(clock)].usage.car = 7.4 }
  for clock in [12, 11] { night.hours[at(clock)].usage.heater = true }
  expect sheet(night) == """
    Timer settings, Fri 8 Jan to Sat 9 Jan 2027

    Car           Fri 23:00  on at 3.0 kW
                  Sat 00:00  change to 7.4 kW
                  Sat 02:00  off
    Water heater  Fri 12:00  on
                  Fri 13:00  off
                  Sat 11:00  on
                  Sat 12:00  off
    Dishwasher    stays off

    The car is 2.2 kWh short at 07:00: it gets 17.8 of 20.0 kWh.
    The appliances don't raise the monthly fee.
    Noon to noon adds 45.80 kr to the bill.
    """
}

test "timers follow the clock when it changes" {
  var autumn = quiet_night("2027-10-30"), spring = quiet_night("2027-03-27")
  autumn.hours[14].usage.heater = true
  spring.hours[13].usage.heater = true
  expect settings(autumn, :heater) == ["Sun 02:00 summer time  on", "Sun 02:00 winter time  off"]
  expect settings(spring, :heater) == ["Sun 01:00  on", "Sun 03:00  off"]
}

type Level = Int where 0 <= it <= 2

test "someone who follows the printed timers runs just what the grid has" (levels: [Level; 24]) {
  var night = quiet_night()
  for position, level in levels { night.hours[position].usage.car = Kw(level * 2) }

  lines = settings(night, :car)
  var power: Kw = 0
  for position, hour in night.hours {
    time = "{if position < 12 { "Fri" } else { "Sat" }} {hour.clock.zero_pad(2)}:00"
    for line in lines.filter(line => line.starts_with(time)) {
      power = if line.ends_with("off") {
        0
      } else {
        Kw.read(line.words().list()[4]) else panic("no power")
      }
    }

    expect power == hour.usage.car
  }
}

// Returns the settings that a sheet lists under a title.
fn printed_for(page: Str, title: Str) -> List<Text> {
  var found = List<Text>(), heading = ""
  for line in page.lines()[2..] {
    if line.is_empty() { break }
    if not line.starts_with(" ") { heading = line[..14].trim() }
    if heading == title { found.push(line[14..]) }
  }

  found
}

const weekdays = ["Thu", "Fri", "Sat", "Sun", "Mon", "Tue", "Wed"]  // From 1 January 1970.

// Returns the power in each hour, for someone who goes down the list with a clock. For "on" alone,
// that's `rating`.
fn follow(lines: [Text], starts: [Moment], rating: Kw) -> List<Kw> {
  var powers = List<Kw>(), power: Kw = 0, next = 0
  for start in starts {
    when = "{weekdays[model.wall_hour(start).day.day_number() % 7]} {model.time_name(start)}  "
    if lines.get(next) is some(line) and line.strip_prefix(when) is some(what) {
      next += 1
      power = match what.words().list() {
        ["off"] if power > 0 => 0
        ["on"] if power == 0 => rating
        ["on", "at", number, "kW"] if power == 0 => Kw.read(number) else panic("no power")
        ["change", "to", number, "kW"] if power > 0 => Kw.read(number) else panic("no power")
        else => panic("{line} makes no sense at {power} kW")
      }
    }

    powers.push(power)
  }

  expect if next == 0 { lines == ["stays off"] } else { next == lines.size }
  powers
}

test "the sheet runs each appliance just as it was entered, on any night" (seed: Int) {
  drawn.Family { household, evening } = drawn.family(seed)
  page = sheet(household.night(evening))
  hours = model.hours(evening)

  // In the hour after the grid, everything is off.
  starts = hours.map(hour => hour.start) + [hours[hours.size - 1].start + 1h]
  entered = model.schedule(household, evening) + [home.Usage {}]
  expect follow(printed_for(page, "Car"), starts, 0) == entered.map(usage => Kw(usage.car))
  expect follow(printed_for(page, "Water heater"), starts, 1).map(power => power > 0)
    == entered.map(usage => usage.heater)
  expect follow(printed_for(page, "Dishwasher"), starts, 1).map(power => power > 0)
    == entered.map(usage => usage.dishwasher)
}
