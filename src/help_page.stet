// Explains the keys, the grid's marks and the aim.
import extra/term_ui as ui
import ./palette

const lines: List<(Text, Text)> = [
  (
    "To begin",
    "Fill in Home, Fee steps and this month's Peaks. Then give the Grid its prices and hours, and press p.",
  ),
  ("", ""),
  ("arrows", "Move, or scroll down this page. Home and End go to either end."),
  (
    "0–9",
    "Type a number, then Enter. In the grid, type or paste several, one for each hour. An empty cell before the last number is refused.",
  ),
  (
    "Space",
    "Turn an appliance on or off, or repeat the previous hour's number. On Fee steps, make a step your aim, or clear it.",
  ),
  ("Delete", "Clear a cell or a peak, as Backspace does, or remove a fee step."),
  ("[  ]", "Go to the night before or after."),
  ("p", "Propose a plan for the morning's departure."),
  ("r", "Propose the same charging as last time. It needs no prices."),
  ("q", "Print the timer settings, and quit. Entries are saved as you go."),
  ("", ""),
  ("øre/kWh", "All that a kWh costs you, with grid rent, taxes and any support."),
  ("Other use", "The rest of the home, in kW: heating, cooking and lights."),
  ("Step up at", "The total at which this hour raises the monthly fee."),
  ("△", "Turning this on would raise the monthly fee."),
  ("STEP  FUSE", "This hour raises the monthly fee, or overloads the main fuse."),
  ("", ""),
  (
    "Aim",
    "The step to stay in, every month. With no aim, a plan only thinks of tonight. If a month can't stay in it, the lowest step that's still possible becomes that month's aim.",
  ),
  (
    "Ceiling",
    "The total that every day from this evening on can reach with the month still in its aim, less your margin. You're warned if an appliance runs above it. The top step has none.",
  ),
  ("Margin", "The kW that the ceiling keeps spare, set on Home. It does nothing without an aim."),
  (
    "Aimed plan",
    "It charges the car as fully as with no aim. Then it keeps the aim, passes the ceiling by as little as it can, and takes the cheapest energy, whatever the fee. If no such plan keeps the aim, you get the plan that no aim gives.",
  ),
  (
    "Right aim?",
    "A plan from p says what aiming one step higher would save in energy, if the month's remaining nights were like this one, and what that step would add to the fee.",
  ),
  ("", ""),
  (
    "As before",
    "r takes the Car row of the latest earlier night with any charging, and fills the hours that p would, by the clock. Nothing is trimmed or moved. There's no plan if that would overload the fuse, pause a continuous car, ask for a power that the charger can't give, or leave the car shorter than p could.",
  ),
]

pub fn show() {
  ui.scroll(
    "help",
    () => for (term, meaning) in lines {
      ui.row(() => {
        ui.label(" {term}", style: palette.accent, width: :fixed(13))
        ui.text(meaning, width: :fill)
      })
    },
  )
}
