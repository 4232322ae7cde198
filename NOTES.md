# Notes

## Open questions about the spec
1. **Does a feeder's load include the feeders below it?** Taken as no. Loads are given by area, each
   area is on one feeder, and the program adds them up the tree. A town that copies a substation's
   reading into an area would overstate what's saved. A suburb on two feeders is two areas.
2. **May an outage run on into the next period?** Taken as no, the safer reading: otherwise an area
   could be kept off all day as "one outage". So the minimum time on can cause a shortfall.
3. **What credit do meters earn?** Time under a limit counts as that fraction of an outage which the
   meters took off the area's load.
4. **What are "recent" and "evening"?** The town may set both. The defaults are 30 days, and 17:00 to
   21:00 counted twice.
5. **Do loads vary through the day?** Taken as no: an area has one load for the whole rota.

## Rules that must always hold
1. A protected site never loses power: no switch above it is opened.
2. No kilowatt is counted twice, whether switches are nested or a limited area is then switched off.
3. Each period meets its reduction in whole kilowatts, or says exactly how far short it is, and it's
   short only if nothing more may be shed in that period.
4. Every area gets its minimum time on between outages, including after those in its history.
5. Nobody is switched off while meters could still save more, or by a switch that isn't needed.
6. Turns go to those who have had the least lately, and an evening outage counts for more.
