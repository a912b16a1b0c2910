// One grid of appliances by hour, with all that its bill and its plan depend on.
import time { Date }
import ./calendar { Evening }
import ./home { Appliance, Home, Usage }
import ./peaks { Reading }
import ./tariff { Tariff }
import ./units { Kw, Load, Price }

pub data Hour { start: Moment, clock: time.Hour, price: Price?, usage: Usage }

// The peaks that the days have without this night, whether they're entered or from other nights,
// earlier or later. The limit shows that a fee can always be worked out.
pub type PastPeaks = List<Reading> where it.size < 1 << 32

pub data Night {
  evening: Evening,
  hours: List<Hour>,
  home: Home,
  tariff: Tariff,
  past_peaks: PastPeaks,
}

pub fn Hour.is_morning(self) -> Bool { @clock < calendar.noon }

pub fn Hour.name(self) -> Text { calendar.time_name(@start) }

pub fn Night.morning(self) -> Date { calendar.morning_after(@evening) }

pub fn Night.day_of(self, hour: Hour) -> Date {
  if hour.is_morning() { @morning() } else { @evening }
}

pub spec fn Night.touches(self, month: time.YearMonth) -> Bool {
  month == @evening.year_month() or month == @morning().year_month()
}

pub fn Night.schedule(self) -> List<Usage> { @hours.map(hour => hour.usage) }

pub fn Night.with_schedule(self, schedule: [Usage]) -> Night {
  require schedule.size == @hours.size

  hours = List.filled_by(@hours.size, at => Hour { ..@hours[at], usage: schedule[at] })
  Night { ..self, hours }
}

pub fn Night.load(self, hour: Hour) -> Load { @home.load(hour.usage) }

pub fn Night.is_on(self, appliance: Appliance, hour: Hour) -> Bool {
  @home.power_of(appliance, hour.usage) > 0
}

pub fn Night.is_over_fuse(self, hour: Hour) -> Bool { @load(hour) > @home.fuse }

pub fn Night.is_plugged_in(self, hour: Hour) -> Bool { @home.car.stay.includes(hour.clock) }

// Returns the kWh that the car gets between being plugged in and leaving.
pub fn Night.charged(self) -> Kw {
  charger = @home.car.charger
  @hours.sum(hour => if @is_plugged_in(hour) { Kw(charger.gives(hour.usage.car)) } else { 0 })
}

// Returns the kWh that the car will be missing when it leaves.
pub fn Night.shortfall(self) -> Kw {
  // It's what the car needs, less what it gets in time.
  claim result.units == max(@home.car.need.units - charged_in_time(self), 0)

  // Whatever is entered, the car is never promised more than the charger has time to give.
  claim result.units
    >= @home.car.need.units
      - @hours.sum(hour => if hour.usage.car > 0 { @home.car.charger.highest.units } else { 0 })

  max(@home.car.need - @charged(), 0)
}

spec fn charged_in_time(night: Night) -> Int {
  car = night.home.car
  night.hours.sum(
    hour => if is_in_time(car.stay, hour.clock) and hour.usage.car >= car.charger.lowest {
      min(hour.usage.car.units, car.charger.highest.units)
    } else {
      0
    }
  )
}

spec fn is_in_time(stay: home.Stay, clock: Int) -> Bool {
  if stay.arrival >= 12 {
    clock >= stay.arrival or clock < stay.departure
  } else {
    stay.arrival <= clock < stay.departure
  }
}
