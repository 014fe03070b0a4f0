# Notes

## Open questions about the spec
- **Who pays for idle time?** The spec divides "measured use", so the cost is divided by use and not by capacity. A quiet month costs the same as a busy one, and each second of it is dearer. What the rest of the machine used, outside the given applications, is overhead.
- **How much of the cost is for the processor, and how much for memory?** The spec doesn't say. It's 70% and 30% unless the statement is asked for with another figure, and every statement prints it.
- **Who gets the odd cents?** Overhead. Each campaign's amounts are rounded down, since any rule that handed a spare cent to one of two equal clients would have to put them in some order.
- **How is a shared helper divided?** Equally, in each interval, among the campaigns that it had open. The number of files doesn't matter.

## Rules that must always hold
1. Campaign shares and overhead add up to the machine's cost, to the cent.
2. No client pays for use without evidence. That goes to overhead.
3. A tag comes before open project files, those come before the working folder, and that comes before the parent.
4. Correcting an assignment never alters the recorded measurements.
5. The order of clients never affects the split.
6. No use is charged twice, whether it's a shared helper's or a finished child's.
7. A crash never spoils the measurements that were already saved, and damaged ones are never billed.
