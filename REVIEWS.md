# Reviews

Each review describes the commit that it names. Both bugs have since been fixed, and so have items 1, 2 and
5, apart from the Cyrillic letter.

## 2027-01-08, of commit 8103408
One bug was found, in whose turn it is. Nothing broke the rules on protected sites, savings, shortfalls,
time on or the wait.

### Bug: an area below a trunk takes turn after turn, while the trunk and an equal area stay on
```json
{
  "min_on_minutes": 240,
  "feeders": [
    {"name": "Trunk"}, {"name": "Ash", "fed_from": "Trunk"}, {"name": "Birch"}, {"name": "Mill"}
  ],
  "areas": [
    {"name": "Trunk", "feeder": "Trunk", "load_kw": 1000},
    {"name": "Ash", "feeder": "Ash", "load_kw": 100},
    {"name": "Birch", "feeder": "Birch", "load_kw": 100},
    {"name": "Mill", "feeder": "Mill", "load_kw": 2000}
  ],
  "protected_sites": [],
  "history": [
    {"area": "Ash", "start": "2027-01-06 00:00", "end": "2027-01-06 10:00"},
    {"area": "Birch", "start": "2027-01-06 00:00", "end": "2027-01-06 01:00"},
    {"area": "Mill", "start": "2027-01-06 00:00", "end": "2027-01-06 02:00"}
  ],
  "periods": [{"start": "2027-01-08 10:00", "end": "2027-01-08 12:00", "reduction_kw": 2100}]
}
```
**The right answer:** if Mill goes off with just one of the 100 kW areas, that's Birch. It has had 1 hour
off to Ash's 10, and either can go off by its own switch and save the same. SPEC.md picks "feeders with the
lightest recent burden", as does rule 6 in NOTES.md.

**What it did:** it printed `Open feeders: Ash, Mill` and exited with 0. Ash ends with 12:00 off, Birch with
01:00 and Trunk with none.

It doesn't even out. With no history, and the same order on 24 days in a row, **Ash is off for 44 hours and
Birch for 4**, and Trunk never. Add a protected site on Trunk, whose switch wasn't opened anyway, and they get
24 hours each.

README.md's four steps give the same answer, so they share the fault. NOTES.md lets a small area go off "on
the trunk's turn", but here the trunk takes no turn.

### For the owner to decide
Each of these was run. README.md or NOTES.md allows them, but they could hurt a user.
1. **A rota can't be replanned during a wait.** Plan 10:00 to 12:00 with a wait of 30, and then give the real
   outage, to 12:30, as history for a new order at 12:00. It's refused. Cutting the entry back to 12:00 loses
   30 minutes of burden and starts the time on early.
2. **`Back on:` can be untrue if the minimum time on is 0.** With one area, a wait of 30, and periods of 10:00
   to 12:00 and 12:10 to 14:00, it prints `Back on:` 12:30. The area stays off until 14:30.
3. **A wait of one minute can lose a whole period.** Two 1,000 kW areas with a minimum of 240 are ordered
   700 kW for two hours at 10:00, 12:00 and 16:00. The last period saves nothing.
4. **Meters with no power can meet an order.** An area that's waiting until 12:30 is "limited" from 12:00 to
   12:20, and that's printed as 250 kW saved.
5. **Names can still read as a hospital's feeder.** With a hospital on `South`, a second `South` is accepted
   and opened if it has a Cyrillic "о", or ends in U+2800, a blank Braille cell. A name with a full-width
   comma (U+FF0C) isn't quoted.
6. **A limit of 1 W is accepted,** though 0 W isn't. It's an outage in all but name, yet it's applied on a
   protected site's feeder, and counts as time on.
7. **Overshoot has no limit.** For 10 kW, a 10,000 kW area goes off because a 20 kW one has had a minute more.
8. **There's no looking ahead.** Areas of 1,000 and 500 kW are ordered 500 kW, and straight after it 1,000 kW.
   If the larger has the lighter burden, the second period is 500 kW short, though both could be met.
9. **Some areas never take a turn, and not just very small ones.** With 950 kW ordered daily, a 1,000 kW area
   takes 24 turns of 24 and a 900 kW one takes none. A 1,000 kW area below a 1,000 kW trunk likewise takes
   every order of 700 kW. And a hamlet with 10 hours off goes off with its trunk, ahead of an area with 1.
10. **Meter credit goes by the area's size.** In 30 like periods, 100 homes in a 10,000 kW area are limited
    for 58 hours, and 100 in a 200 kW area for 2. If the meters save under 0.01% (1 kW of 10,001), they earn
    nothing and take all 30 turns.
11. **Safe figures cause needless outages and shortfalls.** Two areas whose meters save 250.5 kW each don't
    meet 501 kW, so one goes off. Two whose loads add up to 1,500 kW in every minute are called 200 kW short of
    1,200. Meters that could meet the order in a period's second hour stay idle if they save nothing in its first.
12. **An area with no record takes every tied turn.** Beside one that lost a day a year ago, it took all 10 of
    the orders that came 40 days apart.
13. **Two unlikely trees are slow.** A month of 360 periods for 5,000 areas on separate feeders takes 0.3 s.
    In one chain, 120 periods take 50 s, and README.md warns only of memory. They take 11 s (49 s for 10,000
    areas) if each area hangs from one trunk by an empty feeder, and each order needs them all and another
    feeder, but not the trunk's own load.

### What was tried
- 3,000 random towns with trees, meters, profiles, history and waits, against a separate count of every
  minute. Savings, shortfalls, protection, time on, `Back on:`, every column and the exit code agreed, and
  shuffling the lists changed nothing. In 3 of the 15,846 periods that opened a switch, an area below a trunk
  went off by its own switch while an equal one with a lighter burden stayed on, as in the bug.
- Waits at and past their limits and of the wrong type, odd times, both ends of the calendar, the largest
  numbers, odd names, and towns with no areas or no periods.
- JSON that's cut short, doubled, nested, in UTF-16 or with a repeated field; the program's own output as
  input; a link, a folder and a full disk.
- The library from another project, with every wait from 0 to 240, and a request written out and read back.

## 2027-01-08, a second review, of commit 8c04dfc
One more bug was found, again in whose turn it is. The first review's bug is still there, as no code has
changed.

### Bug: of two like substations, the one whose name sorts first loses the same area every time
```json
{
  "min_on_minutes": 240,
  "feeders": [
    {"name": "North"}, {"name": "Ash", "fed_from": "North"}, {"name": "Dairy", "fed_from": "North"},
    {"name": "South"}, {"name": "Birch", "fed_from": "South"}, {"name": "Quarry", "fed_from": "South"},
    {"name": "Mill"}
  ],
  "areas": [
    {"name": "North", "feeder": "North", "load_kw": 100},
    {"name": "Ash", "feeder": "Ash", "load_kw": 200},
    {"name": "Dairy", "feeder": "Dairy", "load_kw": 1000},
    {"name": "South", "feeder": "South", "load_kw": 100},
    {"name": "Birch", "feeder": "Birch", "load_kw": 200},
    {"name": "Quarry", "feeder": "Quarry", "load_kw": 1000},
    {"name": "Mill", "feeder": "Mill", "load_kw": 1000}
  ],
  "protected_sites": [],
  "history": [
    {"area": "Ash", "start": "2027-01-06 00:00", "end": "2027-01-06 10:00"},
    {"area": "Dairy", "start": "2027-01-06 00:00", "end": "2027-01-06 10:00"},
    {"area": "Quarry", "start": "2027-01-06 00:00", "end": "2027-01-06 10:00"},
    {"area": "Mill", "start": "2027-01-06 00:00", "end": "2027-01-06 10:00"}
  ],
  "periods": [{"start": "2027-01-08 10:00", "end": "2027-01-08 12:00", "reduction_kw": 3100}]
}
```
**The right answer:** if just one of the 200 kW areas goes off with Dairy, Quarry and Mill, that's Birch. It
has had no time off to Ash's 10 hours, and either can go off by its own switch and save the same. SPEC.md
picks "feeders with the lightest recent burden", as does rule 6 in NOTES.md, which lets names settle only a
tie.

**What it did:** it printed `Open feeders: Ash, Dairy, Mill, Quarry` and exited with 0. Ash ends with 12:00
off and Birch with none. **Rename `North` to `West`, and Birch goes off instead.**

It never evens out. With no history, and the same order on 24 days in a row, **Ash is off for 48 hours and
Birch for none**, and in a year it's 730 hours to none. Orders of 3,050, 3,150 and 3,200 kW do the same over
24 days. Add a protected site on each of North and South, whose switches weren't opened anyway, and they get
24 hours each.

It looks like the first review's bug, but a fix has to be tried on both. There, README.md's step 3 lets the
lighter area off. Here, going through the steps by hand, step 3 lets nobody off, and step 4 alone gives this
answer.

Of 3,000 random towns with two identical substations and one order repeated for 60 days, 103 left an area
more than 20 hours from its twin. I didn't sort those between the two bugs. With a new random order each day,
none did, and the widest gap was 16 hours.

### For the owner to decide
Each of these was run. The project's documents allow them, but they could hurt a user. The numbers go on from
the first review's.

14. **The same people can take every evening.** Two 1,000 kW areas with a minimum time on of 240 are ordered
    700 kW daily from 14:00 to 16:00 and from 18:00 to 20:00. The lighter burden takes the afternoon and is then
    owed time on, so the heavier takes the evening and gets heavier still. Birch takes 365 evenings of 365, and
    two thirds of the burden. With 12 areas and 4,000 kW ordered at 14:00, 16:00 and 18:00, the same four take
    all 90 of the 18:00 turns. Each choice is the one that SPEC.md asks for, but swapping daily would be even.
    This takes only an ordinary timetable, so it may matter more than either bug.
15. **A couple of meters can excuse an area from outages.** Six 1,000 kW areas are ordered 700 kW once a week
    for a year. One has two metered homes, which save 1 kW. They're limited every time, so its recent burden is
    never quite 0, and some other area's always is. It's off for 2 hours, and the others for 20 to 22. Without
    the meters, all six get 16 to 18.
16. **An outage has no longest length.** One order from Friday 05:00 to Sunday 16:00 keeps one of two equal
    areas off for all 59 hours. With 2028 typed for 2027 in a period's end, it's off for a year, and the exit
    code is 0. Nothing tells a town to cut a long order into turns.
17. **A trunk's outage in the history doesn't reach the areas below it.** If the history has only the trunk's
    own area off from 08:00 to 10:00, the area below it has no burden, and goes off at 10:00 despite a minimum
    of 240. A town that copies its switching log has to list every area that lost power, and isn't told so.
18. **The library's positions aren't the request's.** `opened`, `supplies` and `shares` go by the lists in
    `town.network`, which `to_town` has sorted, and README.md doesn't say so. With feeders given as Z and then
    A, and a hospital on A, `opened` is `[1]`. That means Z, but in the request's list it's the hospital's.
19. **`text` trusts that the rota is the town's.** Given a rota planned before a wait was added to the town,
    it prints `Back on:` 12:30 beside 02:00 off, where 02:30 is right. Given a smaller town's rota, it panics.
20. **An area with no load can cause a whole shortfall.** A 0 kW pump with a minimum of 1,440 is below a
    5,000 kW trunk, and goes off with it at 10:00. An order of 700 kW at 18:00 then saves nothing.

### What was tried
- Fairness over 60 periods in 11,000 random towns with twin substations, which found the bug. In 5,000 of
  them, two equal areas with the same parent were compared too, and never ended more than one turn apart.
- 12,000 small towns, adding three hours to one area's history at a time. Just once did that put the area
  off when it had been on, and a heavier area below a trunk was involved there too.
- Replanning: 2,000 random rotas with meters, profiles and waits were cut in two, with the first part given
  back as history. The second part and the shares always came out the same.
- Size: a month for 5,000 areas took under a second, with loads on the substations, empty feeders, lines up to
  200 deep, and orders up to 60% of the load. So did a million entries of history, 175,200 periods for a
  small town, and 36 periods for 100,000 areas. A year for 5,000 areas took 6.5 s and 400 MB.
- `null` in each of the town's fields, odd evenings and supplies, a byte-order mark, CRLF, odd arguments, a
  repeated site, names that read like the program's own labels, and click, accented and Chinese letters in
  the table.
- The library from another project, with an edited `Town`, and a ledger asked about extreme times.
