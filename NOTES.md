# Notes

## Rules that must always hold
1. Each day gives at most one peak to my monthly fee, however many nights touch it, and no higher one that counts is overlooked. The fee is the step for the average of the three highest.
2. A proposed plan never takes more than my main fuse allows in an hour that hasn't ended.
3. A proposed plan never interrupts an appliance that I marked as continuous, and takes no running time from the others.
4. If the car can't be charged in time, I'm told how much is missing. A plan only falls short if no plan could do better, and an aim never leaves my car shorter, or me without a plan.
5. If the appliances' hours push me up a step, given the other nights that count, I'm warned, and shown which hours do it.
6. The timer settings say just what the grid says, and q never prints ones that another copy has replaced without telling me.
7. Nothing that I've entered, and no fee step, is lost or overwritten without my being told.
8. If no remaining day's peak passes the ceiling, the month ends in its aim or lower.
9. If an appliance runs in an hour above the ceiling, I'm warned.
10. In each hour that it fills, a repeat gives the car just the power that it had at that time in the earlier night. It never changes that night, or tonight's other rows.
11. Each number that I paste goes whole into its own hour, or nothing is entered.
12. A plan that was proposed before the car left is never stored afterwards.

## Other rules
These are the ones that neither SPEC.md nor README.md gives.

### Nights
- A grid runs from noon to noon in Norwegian time, in whole hours, and has 23 or 25 when the clocks change.
- A night that hasn't been changed has the latest earlier night's other use, water heater and dishwasher, and no charging. When the clocks change, each run keeps its length, so it may end an hour earlier or later. With no earlier night, other use is 1 kW.
- The main fuse is given as the power that it allows, in kW. Phases aren't modeled, and a load is steady for its hour.
- Charging while the car isn't plugged in doesn't count toward its need.
- If the charger's settings have changed since an hour was entered, the car counts as getting no more than its highest power, and nothing below its lowest. The bill and the fuse still go by what was entered, and a warning names those hours.

### The bill
- A price is all that a kWh costs, and may be negative. An hour with no price is left out of the bill, with a warning.
- Only a change to a night's use, or an accepted plan, makes it count toward the fee of the other nights, earlier or later. Any other night only counts while it's shown.
- A day with no entered peak has the highest of its hours in the nights that count, and Peaks shows that. With an entered peak, the shown night's hours still count if they're higher.
- An average that's exactly on a step's line is in the higher step. A month's last night has a fee for each of its two months.
- The night's bill is measured against the fee with all three appliances off, as the step warning is. The warning about other use comes if a month's fee with only this night's other use is higher than without this night at all, and gives the sum of the rises.
- A crowded screen may cut a warning's list of hours short, and then the bill's last lines. At 80 by 24, it takes eight or more warnings to push off the line about a lost aim. The sheet has all the hours, and that line.

### Plans and repeats
- Both keep the plugged-in hours that have begun, and count their charge. A continuous car that's charging goes on or stops for good. One that has already stopped gets one new run at most.
- Both drop any charging while the car isn't plugged in, even from an hour that's past, along with any FUSE mark or peak that it caused.
- An overload in an hour that has ended keeps its peak, its FUSE mark and its warning. Once the car has left, every hour of the night has to fit under the fuse.
- Either can be accepted until its first hour begins, and after that Enter shows a fresh one. From the car's departure on, Enter drops one from before it, shows no fresh one, and says that the car has left. One that's asked for after that can be accepted.
- The night can't be changed while either is shown. With no hour left to fill, the screen says so.
- p gives no plan if one of its hours has no price, or if the fuse would be overloaded even without the charging that's still to be planned. The screen says why.
- p may move the hours of an appliance that isn't continuous, among the hours when the car is plugged in. A continuous water heater or dishwasher stays where it was put, even with a pause.
- p sets the charger in steps of 0.1 kW, and may pass the car's need by less than an hour at the charger's lowest power.
- Of plans that are otherwise as good, p takes the one with the fewest moved hours of the water heater and the dishwasher, and then the lowest peaks, the higher one first.
- r takes its night even if all the charging there is in hours when the car isn't plugged in.
- r fills the hours that p would plan, and goes by the clock. If tonight has 02:00 twice, both get the same power. If the earlier night had it twice, the second counts, and if it had none, its 01:00 does.
- If r is refused, the screen gives the first reason that applies, of no earlier charging, the charger, the fuse, a pause and a shortfall. For a shortfall it says how much would be missing, and what p could do is judged whatever the prices.
- A repeat has the usual marks, warnings and bill. It names its night in place of "Proposed plan from …", and isn't compared with the entered hours, nor with one step higher.

### The aim
- There's one aim at most. It stays with the step that starts at the same kW, and removing that step clears it. The aim and the margin are saved, and a file that has neither has no aim and a margin of 0.
- With no aim, Margin does nothing, and a plan may go right up to the next step.
- Each of the shown night's months has its own ceiling, and its own line on the sheet. It goes by the days' peaks as they count now, where a day with a higher peak keeps it. Before the margin is taken off, it's a multiple of 0.1 kW, and at most 999.9 kW.
- The top step has no ceiling, so its month has no line on the sheet, and the Ceiling row is left out unless the night's other month has one.
- An aim is lost if the month misses it even with a total of 0 on its remaining days. The screen and the sheet both say so. Those days count as peaks of 0, so in a month with fewer than three peaks, the bill may show a higher step while the aim isn't lost.
- A plan only keeps the aim if it loses neither month's. How far it passes the ceiling goes by its worst hour, of those that it plans and in which it puts the car or an appliance that it may move.
- "One step higher" compares the plan's energy cost with that of the plan for an aim one step above the morning's month's. The saving is multiplied by that month's mornings from this one on, rounded once, and shown with the difference between the two steps' fees. It's left out if there's no higher step or no saving, which includes one that rounds to 0.00 kr.

### Entries
- Every paste is added at the end of the typing line, as numbers of its own, wherever the line's cursor is. If it ends with a cell's end, what's typed next starts a new number. Otherwise typing goes on in its last one.
- A tab, a semicolon or a line break ends a cell, and a Windows line break counts once. A cell with only spaces is empty, but spaces at the very end of a paste aren't a cell.
- The whole typing line is one list, so empty cells at the end of a paste are ignored only if no number comes after them. The screen says if a cell is empty, and a refused list stays on the line, to be corrected.
- A list of prices may run on into the next night.
- An amount with a thousands separator is refused. So are prices such as `5 120`, which could be one or two, until they're written as `5120` or `5; 120`.
- Numbers outside these ranges are refused: 0 to 99.9 kW for a load, and from 0.1 for the fuse or an appliance; 0 to 9.9 kW for the margin; 0 to 250 kWh for the car; 0 to 999.99 kW for a peak or a step; -999 to 9999 øre; and 0 to 99,999 kr for a fee.
- A higher step never has a lower fee. Setting one fee moves any other that would be out of order, and the screen says what those were.
- Only Delete removes a fee step, and never the first. The screen says which, what its fee was, and whether the aim went too. On Fee steps, Backspace only works while typing.

### The file
- A file that another copy has changed is also read again at the next save, and the screen says so. A file that's been removed doesn't count as changed, and isn't written again until there's a change to save.
- The screen only says that changes are gone if a number was being typed, or if the file lacks a change that hadn't been saved. That goes by each price, peak and hour of use, and by Home and Fee steps as wholes.
- After a save fails, the screen says so until one works, even if the change is undone.
- Entries that can't be saved at the end are printed, and the exit code is 1. The timers are then left out, unless q couldn't read the file.
- Ctrl-C saves, but prints no timers.
