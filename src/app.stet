// The state of the interface, and what the user can do to it. It knows nothing of keys or screens.
import ./calendar { Evening }
import ./home { Appliance }
import ./household { Household }
import ./night { Night }

pub type Row = price | other | appliance(Appliance)

pub const rows: [Row; 5] = [
  :price,
  :other,
  :appliance(:car),
  :appliance(:heater),
  :appliance(:dishwasher),
]

// The selected cell of the grid, by its positions in `rows` and in the night's hours.
pub data Cursor { row: Size = 0, hour: Size = 0 }

pub type App {
  pub readonly household: Household,
  pub readonly evening: Evening,
  pub readonly cursor: Cursor,
}

pub fn App.new(take household: Household, evening: Evening) -> App {
  night = household.night(evening)
  arrival = night.hours.find_where(hour => night.is_plugged_in(hour))
  App { household, evening, cursor: Cursor { hour: arrival else 0 } }
}

pub fn App.night(self) -> Night { @household.night(@evening) }

pub fn App.row(self) -> Row { rows[@cursor.row] }

// Moves the cursor, which stops at the grid's edges.
pub fn App.move(edit self, hours: Int = 0, down: Int = 0) {
  @cursor = Cursor {
    row: (@cursor.row + down).clamp(0, rows.size - 1),
    hour: (@cursor.hour + hours).clamp(0, calendar.hours_of(@evening).size - 1),
  }
}

pub fn App.change_night(edit self, days: Int) {
  @evening = Evening.of(@evening.plus_days(days) else return) else return
  @move()  // The new night may be an hour shorter.
}
