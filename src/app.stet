// The state of the interface, and what the user can do to it. It knows nothing of keys or screens.
import ./calendar { Evening }
import ./entry { Mistake }
import ./fields { Field }
import ./home { Appliance, Usage }
import ./household { Household }
import ./night { Hour, Night }
import ./plan_rules { is_night_over, keeps_the_rules, open_hours }
import ./proposals { Proposal, Request }
import ./repeat
import ./units

pub table Page | title: Str {
  grid         | "Grid"
  peaks        | "Peaks"
  home         | "Home"
  steps        | "Fee steps"
  help         | "Help"
}

pub type Row = price | other | appliance(Appliance)

pub const rows: [Row; 5] = [
  :price,
  :other,
  :appliance(:car),
  :appliance(:heater),
  :appliance(:dishwasher),
]

// The selected cell of the grid, by its positions in `rows` and in the night's hours.
pub data Cursor { row: Size = 0, hour: Size = 0 }

pub type App {
  pub readonly household: Household,
  pub readonly evening: Evening,
  pub readonly page: Page = :grid,
  pub readonly cursor: Cursor,
  pub selected: Size = 0,  // The position in a page's list of fields.
  pub readonly proposal: Proposal? = none,
  pub draft: Text? = none,  // What's being typed, until Enter or Esc.
  pub message: Text = "",
}

pub fn App.new(take household: Household, evening: Evening) -> App {
  night = household.night(evening)
  arrival = night.hours.find_where(hour => night.is_plugged_in(hour))
  App { household, evening, cursor: Cursor { hour: arrival else 0 } }
}

pub fn App.night(self) -> Night { @household.night(@evening) }

pub fn App.shown_night(self) -> Night {
  if @proposal is some(proposal) { @night().with_schedule(proposal.plan) } else { @night() }
}

pub fn App.row(self) -> Row { rows[@cursor.row] }

pub fn App.hour(self) -> Hour { @night().hours[@cursor.hour] }

pub fn App.fields(self) -> List<Field> {
  match @page {
    :grid | :help => []
    :peaks => fields.of_peaks(@evening)
    :home => fields.of_home
    :steps => fields.of_tariff(@household.tariff)
  }
}

pub fn App.field(self) -> Field? { @fields().get(@selected) }

pub fn App.turn_page(edit self, pages: Int) {
  @page = Page.all[(Int(@page) + pages).floor_mod(Page.all.size)]
  @selected = 0
}

// Moves the cursor, which stops at the grid's edges.
pub fn App.move(edit self, hours: Int = 0, down: Int = 0) {
  @cursor = Cursor {
    row: (@cursor.row + down).clamp(0, rows.size - 1),
    hour: (@cursor.hour + hours).clamp(0, calendar.hours_of(@evening).size - 1),
  }
}

pub fn App.change_night(edit self, days: Int) {
  @evening = Evening.of(@evening.plus_days(days) else return) else return
  @move()  // The new night may be an hour shorter.
}

// Turns what's selected on or off. In a row of numbers, repeats the one from the hour before.
pub fn App.toggle(edit self) {
  if @field() is some(field) { return field.toggle(edit @household) }

  night = @night()
  before = night.hours.get(@cursor.hour - 1)
  match @row() {
    :price => if before?.price is some(price) { @fill_prices([price]) }
    :other => if before is some(hour) {
      @set_usage(Usage { ..@hour().usage, other: hour.usage.other })
      @move(hours: 1)
    }
    :appliance(appliance) =>
      @switch(appliance, is_on: night.home.power_of(appliance, @hour().usage) == 0)
  }
}

pub fn App.erase(edit self) {
  if @field() is some(field) {
    if field.erase(edit @household) is some(notice) { @message = notice }
    return
  }

  match @row() {
    :price => _ = @household.prices.swap_remove(@hour().start)
    :other => @set_usage(Usage { ..@hour().usage, other: 0 })
    :appliance(appliance) => @switch(appliance, is_on: false)
  }
}

fn App.switch(edit self, appliance: Appliance, is_on: Bool) {
  @set_usage(@household.home.switched(appliance, @hour().usage, is_on))
}

fn App.set_usage(edit self, usage: Usage) {
  var schedule = @night().schedule()
  schedule[@cursor.hour] = usage
  @change_schedule(schedule)
}

// A key that changes nothing mustn't make a night count toward the fee.
fn App.change_schedule(edit self, schedule: List<Usage>) {
  if schedule != @night().schedule() { @household.set_schedule(@evening, schedule) }
}

// Enters the draft. One with a mistake changes nothing, and stays to be corrected.
pub fn App.submit(edit self) {
  typed = @draft else return
  @enter(typed) catch mistake {
    @message = mistake.message
    return
  }

  @draft = none
}

fn App.enter(edit self, typed: Str) {
  field = @field() else return @enter_cells(typed)
  [word] = entry.list_without_gaps(typed)
    else fail Mistake { message: "Type just one number here." }
  if field.enter(edit @household, word) is some(notice) { @message = notice }
  @selected = min(@selected + 1, @fields().size - 1)
}

// Fills one cell for each word, from the cursor on.
fn App.enter_cells(edit self, typed: Str) {
  if @row() is :price { return @fill_prices(entry.prices(typed)) }

  words = entry.list_without_gaps(typed)
  var schedule = @night().schedule()
  room = schedule.size - @cursor.hour
  if words.size > room {
    fail Mistake {
      message: "The grid only has room for {room.with_noun("number", "numbers")} from here.",
    }
  }

  for offset, word in words {
    edit usage = schedule[@cursor.hour + offset]
    match @row() {
      :other => usage.other = entry.power(word)
      :appliance(:car) => usage.car = entry.charging_power(word, @household.home.car.charger)
      else => fail Mistake {
        message: "This appliance is only on or off. Press Esc, and then Space.",
      }
    }
  }

  @change_schedule(schedule)
  @move(hours: words.size)
}

// Prices are published from midnight to midnight, so a list may run on into the next night.
fn App.fill_prices(edit self, prices: [units.Price]) {
  start = @hour().start
  for offset, price in prices { @household.prices[start + 1h * offset] = price }
  if prices.size > 1 {
    end = start + 1h * prices.size
    @message = "Entered {prices.size} prices, from {calendar.day_and_time(start)} to {calendar.day_and_time(end)}."
  }

  @move(hours: prices.size)
}

pub fn App.propose(edit self, request: Request, now: Moment) {
  // It changes no entry, and a repeat that it shows is of the night that it names.
  claim identical(@household, old @household) and @evening == old @evening
  claim if request is :repeat and @proposal is some(proposal) {
    @household.last_charged_before(@night()) is some(earlier)
      and proposal.origin == :repeated(earlier.evening)
      and repeat.is_repeat(@night(), open_hours(@night(), now), earlier, proposal.plan)
  }

  claim @shows_hindsight_plan() == (@proposal is not none and is_night_over(@night(), now))

  @page = :grid
  @proposal = proposals.make(request, @household, @night(), now) catch refusal {
    @message = "No plan: {refusal.reason}."
    none
  }
}

// Whether the plan on the screen was asked for after the car had left.
spec fn App.shows_hindsight_plan(self) -> Bool {
  @proposal is some(proposal) and proposal.window.is_over()
}

// A plan that was left on the screen may count on an hour that has since begun, or be for a night
// that's now over.
pub fn App.accept(edit self, now: Moment) {
  // No other night's hours are touched.
  claim every start: Moment {
    if calendar.hours_of(old @evening).all(hour => hour.start != start) {
      @household.usage.get(start) == (old @household).usage.get(start)
    }
  }

  // Once the car has left, a plan from before that is neither stored nor replaced by another.
  claim if is_night_over((old self).night(), now) and not (old self).shows_hindsight_plan() {
    identical(@household, old @household) and @proposal is none
  }

  proposal = @proposal.take() else return
  night = @night()
  window = open_hours(night, now)
  if window.is_over() and not proposal.window.is_over() {
    @message = "The car has left, so the plan wasn't used."
  } else if window.start == proposal.window.start
      and keeps_the_rules(night, window, proposal.plan) {
    @household.set_schedule(@evening, proposal.plan)
    @message = "The plan is in the grid. Press q to print its timer settings."
  } else {
    @message = "Another hour has begun, so here's a new plan."
    @propose(proposals.request_for(proposal.origin), now)
  }
}

pub fn App.discard(edit self) { @proposal = none }
