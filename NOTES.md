# Notes

## Rules that must always hold
1. Each day gives at most one peak to my monthly fee, however many nights touch it, and no higher one that counts is overlooked. The fee is the step for the average of the three highest.
2. A proposed plan never takes more than my main fuse allows in an hour that hasn't ended.
3. A proposed plan never interrupts an appliance that I marked as continuous, and takes no running time from the others.
4. If the car can't be charged in time, I'm told how much is missing. A plan only falls short if no plan could do better.
5. If the appliances' hours push me up a step, given the other nights that count, I'm warned, and shown which hours do it.
6. The timer settings say just what the grid says.
7. What I've entered isn't lost or overwritten without my being told.
8. If no remaining day's peak passes the ceiling, the month ends in its aim or lower.
9. An aim never leaves my car shorter, or me without a plan.
10. If an appliance runs in an hour above the ceiling, I'm warned.
11. In each hour that it fills, a repeated plan gives the car just the power that it had at that time in the earlier night.
12. Repeating never changes the earlier night, or tonight's other rows.
13. A fee step never goes without my being told.
14. Each number that I paste goes whole into its own hour, or nothing is entered.
15. A plan that was proposed before the car left is never stored afterwards.
16. q never prints timers that another copy has replaced without telling me.

## Other rules
- A grid runs from noon to noon in Norwegian time, in whole hours, and has 23 or 25 when the clocks change. The program opens the one that ends with the next departure.
- A night counts toward the fee once its use has been changed or a plan for it has been accepted, whether it's earlier or later than the one that's shown. Any other night only counts while it's shown, even after a key that left its use as it was. Loads go by the current settings.
- A day with no entered peak has the highest of its hours in the nights that count. An entered peak is a meter reading, and replaces the other nights' hours, but the shown night's still count if they're higher.
- An average that's exactly on a step's line is in the higher step. A month with fewer than three peaks averages those that it has.
- A month's last night has a fee for each of its two months.
- The appliances' step warning, their marks and the night's bill are measured against the fee with all three off. Other use has a warning of its own, if a month's fee with only this night's other use is higher than without this night at all. It gives the sum of the rises, and skips a month that has no peak without this night.
- The main fuse is given as the power that it allows, in kW. Phases aren't modeled, and a load is steady for its hour.
- A price is all that a kWh costs, and may be negative. An hour with no price is left out of the bill, with a warning. A list of prices may run on into the next night.
- With no aim, p's plan first charges the car as fully as it can, even if that costs a step. Then it takes the lowest sum of energy and fee, then the fewest moved hours of the water heater and the dishwasher, and then the lowest peaks, the higher one first.
- With no aim, p's plan leaves no margin below the next step, whatever Margin says, and doesn't guess at the rest of the month.
- There's one aim at most, for all months. It stays with the step that starts at the same kW, and removing that step clears it, which the screen says. The aim and the margin are saved, and a file that has neither has no aim and a margin of 0.
- Each of the shown night's months has its own ceiling, from the days' peaks as they count now, with this night's three appliances off. Its remaining days are those from this night's evening on. The room is the highest total, in steps of 0.1 kW, that they could all reach with the month in its aim or lower, where a day with a higher peak keeps it. The ceiling is the room less the margin, but at least 0. The room is at most 999.9 kW, since no day can have a higher peak. The top step has no ceiling, so its month has no line on the sheet, and the Ceiling row is left out unless the night's other month has one.
- An aim is lost if the month misses it even with a total of 0 on its remaining days. The lowest step that's still possible is then that month's aim, the screen and the sheet say so, and the setting stays. Those days count as peaks of 0, so in a month with fewer than three peaks, the bill may show a higher step while the aim isn't lost.
- With an aim, p's plan first charges the car as fully as with none. Then it loses neither month's aim, and if every such plan would, it's the plan that no aim gives. Then its worst hour passes the ceiling by as little as possible, counting only the hours that it plans and in which it puts the car or an appliance that it may move. Then its energy is cheapest, whatever the fee, and ties go as with no aim.
- The energy cost of p's plan is compared with that of the plan for an aim one step above the morning's month's. The saving is multiplied by that month's mornings from this one on, rounded once, and shown with the difference between the two steps' fees. It's left out if there's no higher step or no saving, which includes one that rounds to 0.00 kr.
- p's plan may move the hours of an appliance that isn't continuous, among the hours when the car is plugged in. A continuous water heater or dishwasher stays where it was put, even with a pause, and a continuous car charges in one unbroken run. The screen and the sheet warn of any pause.
- p's plan sets the charger in steps of 0.1 kW, and may pass the car's need by less than an hour at the charger's lowest power.
- While the car is plugged in, a plan keeps the hours that have begun, and counts their charge. A continuous car that's charging goes on or stops for good, but one that has already stopped may get one new run, with the warning of a pause. A night that's over is planned whole.
- Charging while the car isn't plugged in doesn't count toward its need, and a plan drops it, even from an hour that's past. Any FUSE mark or peak that it caused goes with it.
- If the charger's settings have changed since an hour was entered, the car counts as getting no more than its highest power, and nothing below its lowest. The bill and the fuse still go by what was entered, and a warning names those hours.
- p gives no plan if one of its hours has no price, or if the fuse would be overloaded even without the charging that's still to be planned. The screen says why.
- An overload in an hour that has ended doesn't stop a plan, unless the car has left, so that the night is over. The plan adds nothing to that hour, its peak still counts, and its FUSE mark and warning stay.
- r proposes a repeat: the Car row of the latest earlier night that has any charging, even if that's all in hours when the car isn't plugged in. It fills the hours that p would plan, by the clock, and treats the others as p does. Nothing is trimmed or moved, and prices and the aim play no part.
- If tonight has 02:00 twice, a repeat gives both the same power. If the earlier night had it twice, the second counts, and if it had none, its 01:00 does.
- A repeat is never adjusted to fit. It's refused if it asks the charger for a power that it can't give now, if the fuse would be overloaded in an hour that hasn't ended, if it would pause a continuous car, or if it leaves the car shorter than p could, whatever the prices. The screen gives the first of those reasons that applies.
- A repeat names its night in place of "Proposed plan from …", so it isn't compared with the entered hours, nor with one step higher. With no hour left to fill, the screen says that, as it does for p.
- A plan or a repeat can be accepted until its first hour begins, and after that Enter shows a fresh one. From the car's departure on, Enter drops one from before it, shows no fresh one, and says that the car has left. One that's asked for when the night is over can be accepted.
- A crowded screen may cut a warning's list of hours short, and then the bill's last lines. At 80 by 24, it takes eight or more warnings to push off the line about a lost aim. The printed sheet has all the hours, and that line.
- A night that hasn't been changed has the latest earlier night's other use, water heater and dishwasher, and no charging. When the clocks change, each run keeps its length, so it may end an hour earlier or later. With no earlier night, other use is 1 kW.
- A higher step never has a lower fee. Setting one fee moves any other that would be out of order, and the screen says what those were.
- Delete removes a fee step other than the first, and the screen says which, what its fee was, and whether the aim went too. On Fee steps, Backspace only works while typing.
- If another copy has changed the file, it's read again at the next save or at q, and the screen says so. That q prints nothing, and the program stays open. A file that's been removed doesn't count as changed.
- The screen then only says that changes are gone if a number was being typed, or if the file lacks a change that hadn't been saved. That goes by each price, peak and hour of use, and by Home and Fee steps as wholes.
- If the file is there but can't be read, q prints the grid's timers, and says that it couldn't check them against the file.
- Entries that can't be saved at the end are printed, and the exit code is 1. The timers are then left out, unless the file couldn't be read.
- After a save fails, the screen says so until one works, even if the change is undone.
- Ctrl-C saves, but prints no timers.
- Every paste is added at the end of the typing line, as numbers of its own, wherever the line's cursor is. If it ends with a line break, a tab or a semicolon, what's typed next starts a new number. Otherwise typing goes on in its last one.
- The whole typing line is one list, so empty cells at the end of a paste refuse it if more numbers are pasted or typed after them. Spaces at the very end of a paste aren't a cell. A refused list stays on the line, to be corrected.
- An amount with a thousands separator is refused. So are prices such as `5 120`, which could be one or two, until they're written as `5120` or `5; 120`.
- Numbers outside these ranges are refused: 0 to 99.9 kW for a load, and from 0.1 for the fuse or an appliance; 0 to 9.9 kW for the margin; 0 to 250 kWh for the car; 0 to 999.99 kW for a peak or a step; -999 to 9999 øre; and 0 to 99,999 kr for a fee.
