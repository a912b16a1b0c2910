// Explains the keys and the grid's marks.
import extra/term_ui as ui
import ./palette

const lines: List<(Text, Text)> = [
  (
    "To begin",
    "Fill in Home, Fee steps and this month's Peaks. Then give the Grid its prices and hours, and press p.",
  ),
  ("", ""),
  ("arrows", "Move. Home and End go to either end."),
  ("0–9", "Type a number, then Enter. In the grid, type or paste several to fill hour after hour."),
  ("Space", "Turn an appliance on or off, or repeat the previous hour's number."),
  ("Delete", "Clear a cell, a peak or a step."),
  ("[  ]", "Go to the night before or after."),
  ("p", "Propose a plan for the morning's departure."),
  ("q", "Print the timer settings, and quit. Entries are saved as you go."),
  ("", ""),
  ("øre/kWh", "All that a kWh costs you, with grid rent, taxes and any support."),
  ("Other use", "The rest of the home, in kW: heating, cooking and lights."),
  ("Step up at", "The total at which this hour raises the monthly fee."),
  ("△", "Turning this on would raise the monthly fee."),
  ("STEP  FUSE", "This hour raises the monthly fee, or overloads the main fuse."),
]

pub fn show() {
  ui.scroll(
    "help",
    takes_focus: false,
    () => for (term, meaning) in lines {
      ui.row(() => {
        ui.label(" {term}", style: palette.accent, width: :fixed(13))
        ui.text(meaning, width: :fill)
      })
    },
  )
}
