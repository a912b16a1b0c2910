# Charging Under the Peak

This full-screen terminal program helps a Norwegian household decide when to charge its car.

The household pays for electricity by the hour. It also pays a monthly fee, which rises in steps with the average of the month's three highest daily peaks. So running everything in the cheapest hours can cost more than it saves. The program shows what a night will cost, and warns when an hour would raise the fee. It proposes a plan that has the car ready in the morning, and prints the settings for your timers.

## Try the example

Run these in the project's folder, in a terminal of at least 80 by 24. The example is a made-up family, and nothing is saved.

    stet build
    tmp/main --example

The family has put everything in the cheapest hours. The top of the screen shows their grid:

    Hour         17   18   19   20   21   22   23   00   01   02   03   04   05   06
    øre/kWh     214  188  161  139  121  104   92   81   74   66   63   69   85  118
    Other use   3.9  3.1  2.6  2.4  2.1  1.6  1.2  1.0  1.0  1.0  1.0  1.0  1.0  2.2
    Car          ·    ·    ·    ·    ·    ·    ·    ·    ·   7.4  7.4  7.4   ·    ·
    Hot water    ·    ·    ·    ·    ·    ·    ·    ·   2.0  2.0  2.0   ·    ·    ·
    Dishwasher   ·    ·    ·    ·    ·   1.2  1.2   ·    ·    ·    ·    ·    ·    ·
    Total kW    3.9  3.1  2.6  2.4  2.1  2.8  2.4  1.0  3.0 10.4 10.4  8.4  1.0  2.2
    Step up at  6.1  6.1  6.1  6.1  6.1  6.1  6.1  6.1  6.1  6.1  6.1  6.1  6.1  6.1
                                                            STEP STEP STEP

The three hours that are marked STEP raise the monthly fee by 140 kr, so the night costs 223.04 kr. Press p to see a plan, Enter to accept it, and q to quit. The program prints this sheet:

    Timer settings, Wed 14 Jan to Thu 15 Jan 2026

    Car           Thu 00:00  on at 5.0 kW
                  Thu 01:00  change to 3.0 kW
                  Thu 04:00  change to 5.0 kW
                  Thu 05:00  change to 3.0 kW
                  Thu 06:00  off
    Water heater  Thu 01:00  on
                  Thu 04:00  off
    Dishwasher    Wed 22:00  on
                  Thu 00:00  off

    The car has its 22.0 kWh by 07:00.
    The appliances don't raise the monthly fee.
    Noon to noon adds 84.53 kr to the bill.

## Plan your own night

Run `tmp/main`. It opens the night that ends with your next departure, and saves your entries in underpeak.json as you go. Tab goes through the pages, and the Help page explains the keys.

1. A new file has made-up settings, so fill in Home and Fee steps the first time.
2. On Peaks, enter the peak of each day of the month that is over, as your grid company reports it. A day with no entry takes its peak from the nights that you've changed or planned.
3. On Grid, type or paste the prices and your other use, and press Enter. Space turns an appliance on or off.
4. Press p for a plan. It charges the car as fully as it can, and then makes the sum of energy and fee as low as it can. If the car can't be charged in time, the screen says how much is missing.
5. Press Enter to accept the plan, or Esc to keep your own hours.
6. Press q to quit and print the timer settings.

`tmp/main --timers` prints the settings again. `tmp/main cabin.json --night 2027-01-31` opens another file and another night.

If another copy of the program has changed the file, q prints nothing. It reads the file again and says so, and the next q prints the new timers. If the file can't be read, q prints the grid's timers, and says that it couldn't check them.

### Paste a list

You can paste a row or a column into the prices, Other use or Car, and Enter then fills hour after hour from the cursor. A list with an empty cell before its last number is refused, so write 0 where the car is off. This needs a terminal that marks pastes, as most do. In one that doesn't, a paste is taken for typing.

### Charge as you did last time

Press r in place of p to leave the charger's timer as it is. It proposes the Car row of the latest earlier night that has any charging, whether that was planned or entered by hand. Nothing is trimmed or moved, and prices and the aim play no part, so r works before the prices are in.

A repeat is refused if the charger can no longer give one of its powers, if it would overload the fuse, or if the car would be short and p could charge it more. It's also refused if it would pause a continuous car, though it may restart one that has already stopped.

### Aim for a step

With no aim, a plan only thinks of tonight, and may use room that a later night needs. On Fee steps, Space makes a step your aim for every month, or clears it.

The grid and the sheet then show a ceiling. That is the highest total that every day from this evening on could reach with the month still in your aim, less the Margin on Home. If a month can no longer stay in your aim, you're told, and the lowest step that's still possible becomes that month's aim. Your setting stays.

A plan still charges the car as fully as it can. Then it keeps the aim, passes the ceiling by as little as possible, and takes the cheapest energy, whatever the fee. If no such plan keeps the aim, you get the plan that no aim gives. The screen also says what aiming one step higher would save and cost.

## Limits

- Tab and Down are ignored while you type, so 92, Tab, 81 enters 9281.
- The cursor stops on 11:00, so the next entry replaces that hour.
- A peak that's entered too early replaces that day's hours from other nights. A new power for an appliance changes past nights too.
- If two nights each cost the same step, neither warns of it. Other use isn't warned of in a month that has no other peak.
- This night's appliances don't lower its ceiling, even in hours that have run. "One step higher" names a cost even when the plan is over the ceiling.
- The sheet turns everything off at noon, even if a run goes on in the next night.
- Both p and r may restart a continuous car that has already stopped, with the warning of a pause.
- An entry made just before p can be lost if the program is stopped during a very long plan.
- The screen waits while p works. An ordinary night takes about 30 ms, but the hardest that we found took 22 s, or about 40 s with an aim.

## What is proved and what is only tested

`stet prove` checks the proofs, and `stet test --scripts` runs the tests. NOTES.md has the rules that must always hold, and the details that this page leaves out.

**These are proved,** for every call that doesn't panic or run forever:
- A month's fee is that of the step for the average of its three highest days, or of all its days if fewer have a peak. No day counts twice, no peak is made up, and no higher one that counts is overlooked. Higher peaks in a night never lower the fee.
- The step warning comes, with its amount, just when the fee would be lower with this night's appliances off. Each marked hour raises the fee, alone or with one other, and the rest can all stay. If a night raises the fee of a month that has other peaks, there is a warning about the appliances or about other use.
- The screen and the sheet say how much the car is short. They warn whenever a continuous appliance has a pause, or an appliance runs above the ceiling.
- If no remaining day passes the ceiling, and the earlier days' peaks stay as they are, the month ends in its aim or lower. The ceiling leaves your margin free, but is never below 0. An aim never takes a plan away.
- A plan covers the plugged-in hours that haven't begun, or all of them if the car has left. If p refuses for a missing price, one of those hours has none. If it refuses for an overloaded hour, no plan could pass the check below, and that hour hasn't ended, unless the car has left.
- A repeat gives the car just the earlier night's power in each hour that it fills, and leaves the other rows alone.
- Proposing a plan or a repeat changes no entry, and accepting one changes no use outside this night's hours. One from before the car left is never stored afterwards.
- The timers run just what the grid has, and leave nothing on.
- The program only reaches its file through the code that loads and saves it.

**These are checked on every call,** and it's proved that a plan or a repeat that fails the check is never proposed. It stays within the main fuse in every hour that hasn't ended, and only asks the charger for powers that it can give. It adds nothing outside the hours that it plans, and doesn't pause a continuous car inside them. It gives the water heater and the dishwasher all their hours, and doesn't move one that's continuous. With an aim, p charges the car as fully as with none.

**The rest is only tested,** by examples, by random keys, and against plain models on random nights.
- The proofs rely on the calendar, on reading and storing what you enter, and on finding your aim and the latest night with any charging. They also rely on Enter going by the clock and storing just what was shown, and on the screen and the sheet fitting and showing the right night, hours and amounts.
- It's only tested that p finds a plan whenever there is one, that p and r only fall short if every plan would, and that p's plan is the best. Its plan is compared with every possible schedule in tiny homes, but only with a few others on whole nights.
- The energy bill, the grid's totals and marks, the other warnings and what one step higher would save are only tested. So are the amount and the timing of the warning about other use, that the ceiling is no lower than it has to be, and that an aim is only lost when it can't be kept.
- Saving, and q's check of the file, are tested with crashes, a power cut, a full or failing disk and several copies at once.
