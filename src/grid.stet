// Draws the grid of appliances by hour, with a bar for each hour's load below it.
import extra/tui { Frame, Run, Style }
import ./aim { Aims }
import ./app { Cursor, Row, rows }
import ./bill
import ./calendar
import ./findings { Level }
import ./home { Appliance }
import ./night { Hour, Night }
import ./palette { muted, plain, strong }
import ./step_up { StepLines }
import ./units { Kw }

const title_width = 10
const cell_width = 5

// The lines of the screen, below one for the days and one for the hours.
const first_row_line = 2
const total_line = first_row_line + rows.size
const step_line = total_line + 1
const ceiling_line = step_line + 1  // This is only there if a month has a ceiling.

const eighths = [" ", "▁", "▂", "▃", "▄", "▅", "▆", "▇", "█"]

table row_title(row: Row) -> Str {
  :price                  => "øre/kWh"
  :other                  => "Other use"
  :appliance(:car)        => "Car"
  :appliance(:heater)     => "Hot water"
  :appliance(:dishwasher) => "Dishwasher"
}

table appliance_color(appliance: Appliance) -> tui.Color {
  :car        => :cyan
  :heater     => :magenta
  :dishwasher => :white
}

table level_mark(level: Level) -> Str {
  :fine    => ""
  :caution => "STEP"
  :danger  => "FUSE"
}

// An hour that's on the screen, and the column where its cells begin.
data Column { position: Size, left: Int }

pub fn height(night: Night) -> Size { mark_line(night) + 1 }

fn mark_line(night: Night) -> Size {
  if with_ceiling(night) is none { step_line + 1 } else { ceiling_line + 1 }
}

fn with_ceiling(night: Night) -> Aims? {
  aims = try aim.aims(night)
  if aims.by_month().any(monthly => monthly.ceiling is not none) { aims } else { none }
}

// A narrow screen shows the hours up to the departure, and scrolls only to follow the cursor.
fn visible_columns(night: Night, cursor: Cursor, width: Int) -> List<Column> {
  count = ((width - title_width) / cell_width).clamp(1, night.hours.size)
  departure =
    night.hours.count(hour => home.comes_before(hour.clock, night.home.car.stay.departure))
  first = max(departure - count, 0).clamp(cursor.hour - count + 1, cursor.hour)
  List.filled_by(count, index => Column {
    position: first + index,
    left: title_width + index * cell_width,
  })
}

pub fn draw_cells(edit frame: Frame, night: Night, cursor: Cursor) {
  steps = step_up.step_lines(night)
  columns = visible_columns(night, cursor, frame.columns)
  marks_at = mark_line(night)
  draw_headings(edit frame, night, cursor, columns)
  if with_ceiling(night) is some(aims) { draw_ceiling(edit frame, night, aims, columns) }
  for column in columns {
    hour = night.hours[column.position]
    for index, row in rows {
      var content = cell(night, hour, row)
      if cursor == (Cursor { row: index, hour: column.position }) {
        content = Run {
          text: content.text.pad_start(cell_width - 1),
          style: Style { reverse: true, bold: true },
        }
      }

      put_cell(edit frame, column, first_row_line + index, content)
    }

    level = level_of(night, steps, hour)
    style = palette.for_level(level)
    put_cell(edit frame, column, total_line, Run { text: night.load(hour).text(), style })
    put_cell(edit frame, column, marks_at, Run { text: level_mark(level), style })
    limit = steps.on_day_of(hour).map(load => load.text()) else "–"
    put_cell(edit frame, column, step_line, Run { text: limit, style: muted })
  }
}

fn draw_ceiling(edit frame: Frame, night: Night, aims: Aims, columns: [Column]) {
  frame.put(0, ceiling_line, "Ceiling", muted)
  for column in columns {
    hour = night.hours[column.position]
    text = aims.on_day_of(hour).ceiling.map(total => total.text()) else "–"
    put_cell(edit frame, column, ceiling_line, Run { text, style: muted })
  }
}

fn draw_headings(edit frame: Frame, night: Night, cursor: Cursor, columns: [Column]) {
  frame.put(0, 1, "Hour", muted)
  for index, row in rows {
    frame.put(
      0,
      first_row_line + index,
      row_title(row),
      if index == cursor.row { palette.accent } else { plain },
    )
  }

  frame.put(0, total_line, "Total kW", strong)
  frame.put(0, step_line, "Step up at", muted)

  for index, column in columns {
    hour = night.hours[column.position]
    style = if column.position == cursor.hour {
      palette.accent
    } else if night.is_plugged_in(hour) {
      strong
    } else {
      muted
    }

    put_cell(edit frame, column, 1, Run { text: hour.clock.zero_pad(2), style })

    // After 21:00, the evening's name would run into the morning's.
    if hour.clock == 0 or (index == 0 and hour.clock <= 21) {
      frame.put(column.left + 3, 0, calendar.day_name(night.day_of(hour)), muted)
    }
  }

  last = columns[columns.size - 1]
  if columns[0].position > 0 { frame.put(title_width, 0, "‹", strong) }
  if last.position < night.hours.size - 1 {
    put_cell(edit frame, last, 0, Run { text: "›", style: strong })
  }
}

fn put_cell(edit frame: Frame, column: Column, line: Int, content: Run) {
  frame.put(column.left + cell_width - content.text.char_count(), line, content.text, content.style)
}

fn cell(night: Night, hour: Hour, row: Row) -> Run {
  match row {
    :price => price_cell(night, hour)
    :other => Run { text: hour.usage.other.text() }
    :appliance(appliance) => appliance_cell(night, hour, appliance)
  }
}

// The cheapest third of the night's range of prices is green, and the dearest third is red.
fn price_cell(night: Night, hour: Hour) -> Run {
  price = hour.price else return Run { text: "?", style: muted }
  prices = night.hours.filter_map(other => other.price).sorted()
  above_lowest = price - prices[0]
  below_highest = prices[prices.size - 1] - price
  color: tui.Color = if above_lowest * 2 < below_highest {
    :green
  } else if below_highest * 2 < above_lowest {
    :red
  } else {
    :usual
  }

  Run { text: "{price.to_int(:half_up)}", style: Style { color } }
}

// A continuous appliance's hours are joined into one bar.
fn appliance_cell(night: Night, hour: Hour, appliance: Appliance) -> Run {
  power = night.home.power_of(appliance, hour.usage)
  if power > 0 {
    width = if night.home.is_continuous(appliance) { cell_width } else { cell_width - 1 }
    style = Style { color: :black, background: appliance_color(appliance) }
    return Run { text: power.text().pad_start(width), style }
  }

  if bill.fee_rise_if(night, hour, night.home.switched(appliance, hour.usage, is_on: true)) > 0 {
    Run { text: "△ ", style: Style { color: :yellow } }
  } else {
    Run { text: "· ", style: muted }
  }
}

fn level_of(night: Night, steps: StepLines, hour: Hour) -> Level {
  if night.is_over_fuse(hour) {
    :danger
  } else if steps.is_reached(night, hour) {
    :caution
  } else {
    :fine
  }
}

// Draws the loads as bars, in front of a dashed line where the fee steps up.
pub fn draw_bars(edit frame: Frame, night: Night, cursor: Cursor) {
  steps = step_up.step_lines(night)
  top = night.hours
      .map(hour => max(night.load(hour), reachable_step(night, steps, hour) else 0))
      .max()
    else 0
  if top == 0 or frame.rows < 2 { return }

  frame.put(0, 0, "{top} kW", muted)
  for column in visible_columns(night, cursor, frame.columns) {
    hour = night.hours[column.position]
    if reachable_step(night, steps, hour) is some(limit) {
      line = frame.rows - (limit.units * frame.rows).ceil_div(top.units)
      frame.put(column.left, line, "╌".repeat(cell_width), Style { color: :yellow })
    }

    bar = (night.load(hour).units * frame.rows * 8).ceil_div(top.units)
    style = palette.for_level(level_of(night, steps, hour))
    for above in 0..bar.ceil_div(8) {
      block = eighths[min(bar - above * 8, 8)].repeat(cell_width - 1)
      put_cell(edit frame, column, frame.rows - 1 - above, Run { text: block, style })
    }
  }
}

fn reachable_step(night: Night, steps: StepLines, hour: Hour) -> Kw? {
  limit = try steps.on_day_of(hour)
  if limit <= night.home.fuse { limit } else { none }
}
