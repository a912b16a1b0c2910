# Reviews

## 2027-01-09, of b5b0d34

I tried the built program in a terminal, and cases that depend on the clock in a `ui.Session`:
- Typed and pasted numbers, r at the edges of the fuse and the charger, r twice and after changing the earlier night, a clock change, a month's last night, and small screens.
- A file that's cut short, empty, linked or replaced while in use, two copies at once, pipes, and a closed terminal. Nothing was lost without a word.
- p and r in 500 drawn homes, with flat, tied and negative prices, with and without an aim. None panicked, or took over 2 s. Ten years of entries with the hardest night took 11 s a plan.

### Bugs

**1. Two pasted columns of prices run together, and the later prices land an hour early.** A night needs two days' prices, so two pastes are natural.
- Input: `tmp/main --example`, then `]`. Paste `214 188 161 139 121 104 92` as a column, with a line break after each price, the last included. Before Enter, paste `81 74 66 63 69 85 118 172 205 181 156 140` in the same way. Press Enter, and p.
- Right: 19 prices, with 92 at 23:00 and 81 at 00:00, or else a refusal. A line break stands between those two, and README.md says that prices are read as they're meant or else refused. With Enter between the pastes, p charges from 02:00 to 05:00, and the night costs 68.42 kr.
- Seen: the typing line has `9281`, and Enter says "Entered 18 prices". 23:00 costs 9281 øre, and every later price is an hour early. p charges from 01:00 to 04:00, and the night costs 288.91 kr.

**2. Empty cells in a paste are skipped, so the numbers after them go in the wrong hours.**
- Input: `tmp/main --example`, then `]`, and Down twice to the Car row at 17:00. Paste a spreadsheet's row that's empty where the car is off: nine tabs, and then `7,4` three times with tabs between. Press Enter.
- Right: 7.4 kW from 02:00 to 05:00, or else a refusal, since Help says that a paste fills hour after hour.
- Seen: 7.4 kW from 17:00 to 20:00, with no message. Other use does the same. So do prices: `214`, an empty cell, `161` and `139` put 161 at 18:00, not 19:00, with "Entered 3 prices".

**3. A plan that's left on the screen until the car has gone is accepted as if it were still fresh.**
- Input: in the example, press p at 15:00 on 14 January 2026, and Enter at 07:00 or 08:00 the next morning.
- Right: nothing is stored yet, and a fresh plan is shown, as happens at 06:50. NOTES.md says that a plan "can be accepted until its first hour begins, and after that Enter shows a fresh one", and the ticket says so of r too.
- Seen: "The plan is in the grid. Press q to print its timer settings." A plan that never ran replaces the entered hours, so their 10.4 kW peak is gone, and January's fee falls from 350 to 210 kr. A repeat from 15:00 is also accepted at 08:00.

### For the owner to decide
NOTES.md allows each of these, but they could hurt. All were seen in the example.
- **Should a repeat that's a little short be shown?** With the ticket's case 1 and a need of 22.1 kWh, r says "a repeat would leave the car 0.1 kWh short, and p can do better". But p then refuses too, since that night has no prices yet. This is the open question in NOTES.md.
- **Should the screen say that a night is over?** Press p at 06:30 and Enter at 07:10, and it says "Another hour has begun, so here's a new plan." That plan is for hours that have all passed. Enter stores it over what ran, and January's fee falls from 350 to 210 kr.
- **May a plan restart a continuous car?** If it charged at 18:00 and stopped, r at 20:30 adds 02:00 to 05:00, with the warning of a pause. SPEC.md says that a plan never interrupts it, and Help and README.md's part on r say that there's then no plan.
- **Should two nights that each cost the step both go unwarned?** Accept r for 15 January, and both that night and the 14th say "The appliances don't raise the monthly fee". With the appliances off in both, it would be 140 kr less. Repeating makes this the usual case.
- **Should a peak that's entered too early be questioned?** Enter 1 kW for 15 January, and the planned 10.4 kW that morning stops counting from the next night's grid. The fee shown falls from 350 to 210 kr.
- **Should a new setting change past nights?** Raise the water heater from 2 to 3 kW, and an earlier night's peak goes from 10.4 to 11.4 kW.
- **Should other use be warned of on a month's first night?** With no other peak in February, 12 kW of other use gives a fee of 490 kr, and no warning.

## 2027-01-09, of fdb9556

The code is the same as in the review above, so its three bugs stand. I looked where it didn't, with the built program in a terminal, and with a `ui.Session` for the clock:
- Editing keys on every page, typing past the grid's end, pastes that the terminal doesn't mark, odd spaces and signs in prices, and 744 prices at once.
- A copy that's left open without changes, keys under the reload dialog, a save that fails and then works, odd file names, the first and last dates, and signals during a long plan.
- Planning again through the night with an aim, and 12 whole months planned night by night. Each month ended in its aim, with the fee that I worked out from the saved file.
- 90 runs of 500 random keys, with resizing, around clock changes, a leap day and New Year. None panicked or left a file that couldn't be read.
- 240 large homes, with up to 150 kWh, a 22 kW charger and 30 fee steps. No plan took over 6 s.

### Bugs

**1. A copy that's been left open prints timers that another copy has since replaced, with no warning.**
- Input: start `tmp/main h.json` with a new file, and press Down, Down and Space, which puts the car at 17:00. Leave it open. In a second terminal, start `tmp/main h.json`, and press Down, Down, Space, Right, Right, Space and q, which moves the car to 19:00. Wait five seconds, and press q in the first.
- Right: the sheet says 19:00, or else the user is told that the file has changed. NOTES.md says "If another copy has changed the file, it's read again".
- Seen: the first copy's grid keeps 17:00, even after `]` and `[`. It prints "17:00  on at 7.4 kW" and exits with 0, while `tmp/main h.json --timers` says 19:00.

**2. An entry made just before p is lost if the program is stopped during a long plan.** This is rare, since p has to come within about a quarter of a second, and the plan has to last more than 5 s past the signal.
- Input: open the large.json that test/largest.py writes, with `--night 2026-10-24`. Type `77,77`, press Enter, and press p 0.1 s later. After a second, send SIGTERM, or SIGHUP as closing the terminal does.
- Right: the price is in the file, as it is if p isn't pressed or comes 1.5 s later. Help says "Entries are saved as you go", and rule 7 says that nothing entered is lost without my being told.
- Seen: the program ends after 5 s with "the grace period after a signal ran out". The price is neither saved nor printed, and nothing says that it's gone.

### For the owner to decide
These are documented or could be meant, but they could hurt. All were seen in the example.
- **Should Backspace remove a fee step?** To change 350 to 370 kr for 5–10 kW, press Backspace three times, type `370`, and press Enter. That removes three steps, and sets the fee of 20–25 kW. There's no message or undo, and Help only names Delete. January's fee falls from 350 to 210 kr, and the step warning goes.
- **Should Tab or Down end a number, as in a spreadsheet?** They're ignored while typing, so the digits join. `92`, Tab, `81` and Enter gives a price of 9281 øre. On Peaks, `4`, Down, `5` and Enter gives 45 kW.
- **Should the cursor go on into the next night?** It stops on 11:00 even when that's just been filled. Paste a day's first 12 prices at 00:00, press Enter, and paste the other 12. They replace 11:00 and all land an hour early, though the message does say "from Fri 11:00". Prices that are typed one at a time, or pasted in a terminal that doesn't mark pastes, replace 11:00 again and again with no message.
- **Should hours that have already run count toward the ceiling?** Aim for 2–5 kW, charge at 18:00, and press p at 19:30. That hour's 10.5 kW has lost the aim for good, but the ceiling stays 4.9, and nothing says that January can't stay in 2–5 kW. The plan is the one for no aim, and adds a peak of 10.4 kW, above the ceiling that 5–10 kW would have.
- **Is the cost of one step higher right when the plan is over the ceiling?** Aim for 2–5 kW with a need of 36 kWh. p reaches 5.1 kW, and says that one step higher "would save 179.89 kr in 17 such nights, and cost 140.00 kr". But the second such night costs that step anyway, so aiming higher would cost nothing more.
- **May the sheet stop a continuous appliance at noon?** Run the dishwasher only at 11:00 in one night, and on at 12:00 in the next. After p and Enter, the first night's sheet says "Thu 12:00  off" in the middle of that run, with no warning.
