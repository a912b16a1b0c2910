# Charging Under the Peak

A full-screen terminal program for a Norwegian household. It weighs cheap hours against the monthly fee that's set by the three highest daily peaks, proposes a charging plan for the morning's departure, and prints the timer settings.

    Hour         17   18   19   20   21   22   23   00   01   02   03   04   05   06
    øre/kWh     214  188  161  139  121  104   92   81   74   66   63   69   85  118
    Other use   3.9  3.1  2.6  2.4  2.1  1.6  1.2  1.0  1.0  1.0  1.0  1.0  1.0  2.2
    Car          ·    ·    ·    ·    ·    ·    ·    ·    ·   7.4  7.4  7.4   ·    ·
    Hot water    ·    ·    ·    ·    ·    ·    ·    ·   2.0  2.0  2.0   ·    ·    ·
    Dishwasher   ·    ·    ·    ·    ·   1.2  1.2   ·    ·    ·    ·    ·    ·    ·
    Total kW    3.9  3.1  2.6  2.4  2.1  2.8  2.4  1.0  3.0 10.4 10.4  8.4  1.0  2.2
    Step up at  6.1  6.1  6.1  6.1  6.1  6.1  6.1  6.1  6.1  6.1  6.1  6.1  6.1  6.1
                                                            STEP STEP STEP
    Step up: the monthly fee rises by 140.00 kr because of 02:00–05:00.

## Running it

    stet build
    tmp/main --example                      # try a made-up family: press p, Enter, q
    tmp/main                                # your own home, kept in underpeak.json
    tmp/main cabin.json --night 2027-01-31  # another file, and another night
    tmp/main --example --timers             # just print the timer settings

Tab goes through the pages, and Help lists every key. A new file starts with made-up settings and fees, so fill in Home, Fee steps and this month's Peaks first. In the Grid, type or paste the prices, and switch appliances with Space. Then p proposes a plan, Enter accepts it, and q prints the timers. The screen suits 80 by 24 or more.

## How sure it is

**Proved**
- The peaks that count in a month are the highest of each of its three highest days, so no day counts twice. The fee is that of the step that their average is in, and a lower average of as many peaks never costs more.
- A night's two peaks are its highest loads before and after midnight. Giving them their dates, and gathering the past peaks, is only tested.
- The shortfall is what the car needs, less what it gets while it's plugged in. Showing and printing it is only tested.

**Checked on every call**
- A plan stays within the main fuse in every hour, leaves a continuous water heater or dishwasher alone, doesn't pause a continuous car, and gives the water heater and the dishwasher all their hours. It's proved that the planner returns no plan that fails this check.

**Only tested**
- That a plan is found whenever there is one, and that none charges the car more fully, or as fully for less. This is compared with trying every schedule, on nights of four hours.
- The energy bill, the warnings, the timer sheet, clock changes, which hours a plan may use, the keys and the screen.
- Saving, including crashes, a full disk and two copies at once.

An ordinary night is planned in about 30 ms. The hardest that we found took 22 s, during which the screen waits: 250 kWh over 24 hours, with 12 movable hours for each other appliance.
