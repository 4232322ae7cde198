# Notes

## Rules that must always hold
In rules 3, 4, 6, 8 and 9, loads and savings are those that count in the period: each area's figures at its
own lowest percent in the hours that the period touches.

### Who keeps their power
1. A protected site never loses power: no switch above it is opened.
2. Every area gets its minimum time on between outages, including after those in its history. Time on
   starts when power is really back, so the wait for the switches (`restore_minutes`) is no part of it.

### Savings
3. No kilowatt is counted twice, whether switches are nested or a limited area is then switched off.
4. Each period meets its reduction in whole kilowatts, or says exactly how far short it is, and it's
   short only if nothing more may be shed in that period.
5. In every minute of a period, the areas that are off or limited save, at that hour's percents, at
   least the kilowatts printed as saved.
6. Nobody is switched off while meters could still save more, or by a switch that isn't needed. One
   isn't needed if the feeders below it would do in its place.

### Whose turn it is
7. Turns go to those who have had the least lately, and an evening outage counts for more. Older outages
   only ever settle a tie, and never outweigh a difference in recent burden.
8. No end feeder is opened while a lighter one that's on, and free to go off, could meet the order in
   its place with the other switches unchanged. An end feeder has no areas on any feeders below it.
   It's free if it feeds no protected site and no area that's owed time on. One that's only waiting
   for its switch counts as on.
9. Areas on separate feeders from the grid, with equal loads, no meters and no history, each free to go
   off and able to meet each order alone, end within one turn of each other after a run of like periods
   that are further apart than the recent days.

### Time off
10. Each minute that the rota leaves an area without power, the wait included, counts exactly once in
    its time off and its burden.
11. If a rota is cut between any two periods, and its first part is given back as history, waits
    included, the remaining periods and the shares come out the same.
12. Every area that a `Back on:` line covers has power at that time, by that rota.

## Other rules

### Loads
- The program adds loads up the tree, so a town that copies a substation's reading into an area would
  overstate what's saved. A suburb on two feeders is two areas.
- A feeder with no load of its own to shed in a period isn't opened in it. The feeders below it are
  opened instead.
- A public holiday counts as the day of the week that it falls on.

### Meters
- Fractions of a kilowatt from different areas' meters aren't added up. Two areas that each save
  250.5 kW count as 500, so an order of 501 kW opens a feeder.
- A limit at or above a household's usual draw saves nothing, and isn't applied.
- As meters always go first, in a long run of shedding a metered area is seldom off, but can end with a
  larger share than the others. The credit is the area's and not the households', so 100 homes in a
  10,000 kW area are limited about 50 times as long as the same 100 homes in a 200 kW area.

### Burdens and shares
- A minute off counts the same whatever the area was drawing. An area at 0 percent below an open switch
  is listed as off, bears that outage and is owed its time on. Its burden has no weight in that feeder's
  mean, so it doesn't delay the feeder's turn.
- A limit in the history is credited by the load, meters and profile that the area has today. In an hour
  when it saves nothing it adds no burden, but still shows in the Limited column.
- "Recent" is counted back from the start of each period, and takes in the rota's earlier periods. An
  outage that began before then counts for its later part.
- A whole burden only knows the history that's given. A town has to keep its old outages in the history,
  and an area that's new or has a shorter record takes the turns where recent burdens are equal.
- Shares are rounded one by one, so they may not add up to exactly 100.

### Turns
- A feeder's mean burdens are rounded down to a millionth of a minute before they're compared.
- A tie in both recent and whole burden goes to the smaller saving. Then feeders go by their level in
  the tree and the names on the way down to them, and meters by their area's name. Letting off breaks
  ties the other way round. The order of the town's lists never matters.
- Fairness doesn't give way to avoid a later shortfall. The last period of examples/town.json could have
  been met by taking Bergsig out of turn that morning.
- Nor does it give way to avoid a large overshoot. To find the last 10 kW, a 10,000 kW feeder is opened
  if its burden is the lightest, though a 20 kW one would do. The meters then still limit, even where
  the switches alone meet the order.
- An area on a trunk needn't take as many turns as the rest. It can only go off with everything below
  it, so it's spared unless the order is that large, and its share may stay low. So may a very small
  area's, which is let off whenever the order is met without it. But a small area below a large trunk
  goes off whenever the trunk's switch is opened, however heavy its own burden.
- A feeder with an area below it isn't an end feeder, even if that area has no load. So it neither hands
  its turn to a lighter feeder nor takes a heavier one's.

### Time on and the wait
- Only its wait may carry an outage into the next period, or an area could be kept off all day as "one
  outage". A minimum time on of 0 is accepted, and does allow an area to be off all day.
- An area that's only waiting earns a later period no `Back on:` line. If it's limited there, its meters'
  saving counts for the whole period, even one that ends before the wait.

### What's accepted and refused
- These are refused: an unknown field; a feeder, area or profile that's unknown or named twice; a loop of
  feeders; periods that overlap; metered households that draw more than their area's load at 100 percent;
  a limit of 0 W; and a limit in the history of an area that has no meters.
- Names match exactly, and can't be blank or hold control characters.
- Entries of the history may overlap. A minute that's given twice counts once, and as off if either entry
  is an outage.
- A profile that no area uses is accepted, but is checked like any other.
- A period too near the end of 9999 for its wait is refused even if nobody would go off in it.
- Kilowatts, watts and households go up to a billion, and the evening's weight from 100 to 10,000
  percent. The evening can't cross midnight.
- Days are always 24 hours long. A time may be written with a T, and the end of a day as 24:00.

### Printing
- A wait that ends at midnight is printed as 00:00 on the next day.
- A name in quotes is printed as given, except that its plain double quotes are doubled.
