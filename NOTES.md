# Notes

## Open questions
- **May a plan move anything but the car?** We assume that it may move the hours of an appliance that isn't marked as continuous, among the hours when the car is plugged in. A continuous water heater or dishwasher stays where it was put, and a continuous car charges in one unbroken run.
- **Which step is an average of exactly 5 kW in?** We assume the higher one, so a plan stays below the line.
- **What if a month has fewer than three peaks so far?** We average those that it has. Counting the others as zero would promise a step that the next ordinary day would break.
- **How is the main fuse given?** As the power that it allows, in kW. Phases aren't modeled, and a load is taken to be steady for its hour.

## Rules that must always hold
1. Each day gives at most one peak to my monthly fee, and the fee is the step for the average of the three highest.
2. A proposed plan never takes more than my main fuse allows.
3. A proposed plan never interrupts an appliance that I marked as continuous, and takes no running time from the others.
4. If the car can't be charged in time, I'm told how much is missing. A plan only falls short if no plan could do better.
5. If the appliances' hours push me up a step, I'm warned, and shown which hours do it.
6. The timer settings say just what the grid says.
7. What I've entered isn't lost or overwritten without my being told.
