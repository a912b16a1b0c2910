import ./helpers { at, quiet_night }
import ./units { Kw }

test "the sheet has every timer, and any shortfall" {
  var night = quiet_night(past_peaks: [6, 6, 6])
  night.hours[at(23)].usage.car = 3
  for clock in [0, 1] { night.hours[at(clock)].usage.car = 7.4 }
  for clock in [12, 11] { night.hours[at(clock)].usage.heater = true }
  expect sheet(night) == """
    Timer settings, Fri 8 Jan to Sat 9 Jan 2027

    Car           Fri 23:00  on at 3.0 kW
                  Sat 00:00  change to 7.4 kW
                  Sat 02:00  off
    Water heater  Fri 12:00  on
                  Fri 13:00  off
                  Sat 11:00  on
                  Sat 12:00  off
    Dishwasher    stays off

    The car is 2.2 kWh short at 07:00: it gets 17.8 of 20.0 kWh.
    These hours don't raise the monthly fee.
    Noon to noon adds 45.80 kr to the bill.
    """
}

test "timers follow the clock when it changes" {
  var autumn = quiet_night("2027-10-30"), spring = quiet_night("2027-03-27")
  autumn.hours[14].usage.heater = true
  spring.hours[13].usage.heater = true
  expect settings(autumn, :heater) == ["Sun 02:00 summer time  on", "Sun 02:00 winter time  off"]
  expect settings(spring, :heater) == ["Sun 01:00  on", "Sun 03:00  off"]
}

type Level = Int where 0 <= it <= 2

test "someone who follows the printed timers runs just what the grid has" (levels: [Level; 24]) {
  var night = quiet_night()
  for position, level in levels { night.hours[position].usage.car = Kw(level * 2) }

  lines = settings(night, :car)
  var power: Kw = 0
  for position, hour in night.hours {
    time = "{if position < 12 { "Fri" } else { "Sat" }} {hour.clock.zero_pad(2)}:00"
    for line in lines.filter(line => line.starts_with(time)) {
      power = if line.ends_with("off") {
        0
      } else {
        Kw.read(line.words().list()[4]) else panic("no power")
      }
    }

    expect power == hour.usage.car
  }
}
