# Charging Under the Peak

A full-screen terminal program for a Norwegian household. It weighs cheap hours against the monthly fee that's set by the three highest daily peaks, proposes a charging plan for the morning's departure, and prints the timer settings.

    Hour         17   18   19   20   21   22   23   00   01   02   03   04   05   06
    øre/kWh     214  188  161  139  121  104   92   81   74   66   63   69   85  118
    Other use   3.9  3.1  2.6  2.4  2.1  1.6  1.2  1.0  1.0  1.0  1.0  1.0  1.0  2.2
    Car          ·    ·    ·    ·    ·    ·    ·    ·    ·   7.4  7.4  7.4   ·    ·
    Hot water    ·    ·    ·    ·    ·    ·    ·    ·   2.0  2.0  2.0   ·    ·    ·
    Dishwasher   ·    ·    ·    ·    ·   1.2  1.2   ·    ·    ·    ·    ·    ·    ·
    Total kW    3.9  3.1  2.6  2.4  2.1  2.8  2.4  1.0  3.0 10.4 10.4  8.4  1.0  2.2
    Step up at  6.1  6.1  6.1  6.1  6.1  6.1  6.1  6.1  6.1  6.1  6.1  6.1  6.1  6.1
                                                            STEP STEP STEP
    Step up: the monthly fee rises by 140.00 kr because of 02:00–05:00.

## Running it

    stet build
    tmp/main --example                      # try a made-up family: press p, Enter, q
    tmp/main                                # your own home, kept in underpeak.json
    tmp/main cabin.json --night 2027-01-31  # another file, and another night
    tmp/main --example --timers             # just print the timer settings

Tab goes through the pages, and Help explains the keys. A new file starts with made-up settings and fees, so fill in Home, Fee steps and this month's Peaks first. Every night that you've changed or planned counts toward the fee, and Peaks shows what each day has from those grids. Enter a day's peak only once the day is over, since it replaces the other nights' hours for that day. In the Grid, type or paste the prices, and switch appliances with Space. Then p proposes a plan, Enter accepts it, and q prints the timers. The screen suits 80 by 24 or more.

If another copy has changed the file, q prints nothing. It reads the file again and says so, and the next q prints the new timers. If the file can't be read, q prints the grid's timers, and says that it couldn't check them.

## Pasting a list

Paste a row or a column into the prices, Other use or Car, and Enter fills hour after hour from the cursor. Each paste is added at the end of the typing line, so a list may come in several.

**A list can't have an empty cell before its last number.** The screen then says that a cell is empty, and nothing is entered, so write 0 where the car is off. A tab, a semicolon or a line break ends a cell, and a Windows line break counts once. A cell with only spaces is empty. Empty cells after the last number are ignored.

This needs a terminal that marks pastes, as most do. In one that doesn't, a paste is taken for typing.

## Charging as you did last time

Wherever p works, r proposes to leave the charger as it is. It takes the Car row of the latest earlier night that has any charging, planned or entered by hand, and says which: "Repeats the charging from Wed 14 Jan." You see the usual marks, warnings and bill. Enter accepts it, and Esc keeps your hours.

- **It fills the hours that p would plan,** each with the power that the earlier night had at that time on the clock. If tonight has 02:00 twice, both get that power. If the earlier night had it twice, the second counts, and if it had none, its 01:00 does.
- **Nothing is adjusted.** The other rows stay as they are, and the charging isn't trimmed if the car needs less. Prices and the aim play no part, so r works before the prices are in.
- **There's no plan** if no earlier night has any charging, if the charger can no longer give one of the powers, if the fuse would be overloaded, or if a continuous car would be paused. Nor is there one if the car would be short and p could charge it more. The screen then says how much would be missing.

## Aiming for a step

With no aim, a plan only thinks of tonight, and may use room that a later night needs. On Fee steps, Space makes a step your aim for every month, or clears it. The aim stays with the step that starts at the same kW, and goes if that's removed.

- **The ceiling** is the highest total that every day from this evening on could reach with the month still in your aim, less the Margin on Home. It goes by the days' peaks so far, with this night's three appliances off. The Grid has a row for it, the sheet has a line for each month, and both warn of hours above it in which an appliance runs. The top step has none.
- **A lost aim.** If the month would miss your aim even with no use on its remaining days, the lowest step that's still possible becomes that month's aim. You're told, and your setting stays.
- **A plan** from p charges the car as fully as with no aim. Then it keeps the aim of each month that the night touches, and if no such plan can, you get the plan that no aim gives. Then its worst hour passes the ceiling by as little as possible, counting the hours in which it puts the car or an appliance that it may move. Then it takes the cheapest energy. The fee isn't weighed, since you've accepted that step.
- **Is it the right aim?** That plan is compared with the one for the next step up, over the mornings that are left in the month: "One step higher would save 50.61 kr in 17 such nights, and cost 140.00 kr." That's left out if there's no higher step or no saving.

## Limits

- Tab and Down are ignored while you type, so 92, Tab, 81 enters 9281.
- The cursor stops on 11:00, so the next entry replaces that hour.

## How sure it is

**Proved**

*The fee*
- A month's fee is that of the step for the average of its three highest days, or of all its days if fewer have a peak. No day counts twice.
- Each peak that counts is one that you entered, an hour of the shown night, or, on a day with none entered, an hour of another night that's stored. No higher one of those is overlooked.
- Higher peaks in a night never lower the fee.

*The warnings*
- There's a step warning, with the amount, just when the fee would be lower with this night's appliances off. So there's none if another night has already cost that step. Each marked hour raises the fee, alone or with one other, and the rest can all stay.
- If a night raises the fee of a month that has other peaks, there's a warning, about the appliances or about other use. That the one about other use has the right amount, and only comes when it should, is only tested.
- If the car is short, the screen and the sheet say by how much. That's its need, less what the charger can give of the grid's hours while the car is plugged in.
- There's a warning whenever a continuous appliance has a pause in the grid, even one that you entered by hand.
- There's a warning whenever an appliance runs in an hour above its month's ceiling.

*The aim*
- If no remaining day's peak passes the ceiling, and the earlier days' peaks stay as they count now, the month ends in its aim or lower. If your aim is lost, that means the step that took its place.
- The ceiling leaves your margin free, but is never below 0. That it's no lower than it has to be, and that an aim is only lost when it can't be kept, are only tested.
- A night that gets a plan from p with no aim is never refused one with an aim.

*Plans and timers*
- A plan's hours run from the first plugged-in hour that hasn't begun until the car leaves. A night that's over is planned whole.
- p only refuses for a missing price if one of those hours has none. It only refuses for an overloaded hour if no plan could pass the checks below, and never for an hour that has ended, unless the night is over. Its other refusal, that the fuse has no room for the other appliances, is only tested.
- In each hour that it fills, a proposed repeat gives the car just the power that the earlier night had at that time. It leaves tonight's other rows alone. Finding the latest night with any charging is only tested.
- Proposing a repeat changes no entry, and accepting any plan changes no stored use outside tonight's hours.
- Once the car has left, accepting a plan or a repeat from before that changes no entry, and proposes no other.
- Each appliance's timers run just what the grid has, and leave nothing on.

*The file*
- The program only reaches its file through the code that loads and saves it.

The proofs say nothing of a call that panics or never ends. They also rely on these jobs, which are only tested:
- **The calendar:** which hours make up a night or a day, what the clock shows in them, and that no two nights share one.
- **Your entries:** reading what you type or paste, which keys store a night, what an unchanged night inherits, and looking up your aim for each month.
- **Accepting a plan:** that Enter stores just what was shown, goes by the time when it's pressed, and turns down a plan whose first hour has begun. Also that the night can't be changed while a plan is shown.
- **The screen and the sheet:** showing the right night, its fee, marks and ceiling, saying that an aim is lost, naming hours, nights and appliances, writing out the timers, and that it all fits and is printed.

**Checked on every call**

It's proved that neither p nor r proposes a plan that fails these checks:
- It stays within the main fuse in every hour that hasn't ended, and in all of a night that's over.
- In the hours that it plans, it only asks the charger for powers that it can give. It adds nothing to any other hour.
- It gives the water heater and the dishwasher all their hours, and leaves either alone if it's continuous.
- It doesn't pause a continuous car in the hours that it plans. It may restart one that had already stopped, with the warning of a pause.
- With an aim, p charges the car just as fully as with none.

**Only tested**

The drawn nights are from any year, have other nights before and after them, and lean toward clock changes and the ends of months. They're compared with plain models that share no rules with the program.
- That p finds a plan whenever there is one, and only falls short if every schedule would, with an aim or without. This is compared on whole nights in ordinary homes, planned before, during and after the night.
- That p's plan is the best by its bill, then its moved hours, then its peaks, and that with an aim it follows the order above. This is compared with trying every schedule, in tiny homes with up to five hours left to plan. On whole nights, it's only compared with the family's own hours and with moving 0.1 kWh.
- That r proposes the repeat just when it keeps the rules and no schedule would leave the car less short, and that Enter stores what was shown or shows a fresh one, on drawn nights.
- The energy bill, the grid's totals, Step up at, the △, STEP and FUSE marks, the days on Peaks, and the sheet's times, on drawn nights. The clock is compared on every night of 30 years.
- What one step higher would save and cost, on drawn nights, against setting that aim and planning again.
- That prices and fees are read as they're meant or else refused, and that an entry changes no other field without saying so, on drawn input.
- That each number of a list gets its own hour, however it's split between pastes and typing, and that an empty cell before the last refuses it, on drawn lists.
- That only Delete removes a fee step, and the screen says which, on drawn keys.
- The other warnings, the keys and the other pages, by examples and random keys.
- Saving, including crashes, a power cut, a full or failing disk and several copies at once, and that q checks the file before it prints.

An ordinary night is planned in about 30 ms. The hardest that we found took 22 s, during which the screen waits: 250 kWh over 24 hours, with 12 movable hours for each other appliance. With an aim, p works out up to four plans, and such a night has taken about 40 s. r takes about half a second on such a night if the car would be short, and is otherwise immediate.
