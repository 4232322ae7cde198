# Reviews

## 2027-01-08, of commit 8103408
One bug was found, in whose turn it is. Nothing broke the rules on protected sites, savings, shortfalls,
time on or the wait.

### Bug: an area below a trunk takes turn after turn, while the trunk and an equal area stay on
```json
{
  "min_on_minutes": 240,
  "feeders": [
    {"name": "Trunk"}, {"name": "Ash", "fed_from": "Trunk"}, {"name": "Birch"}, {"name": "Mill"}
  ],
  "areas": [
    {"name": "Trunk", "feeder": "Trunk", "load_kw": 1000},
    {"name": "Ash", "feeder": "Ash", "load_kw": 100},
    {"name": "Birch", "feeder": "Birch", "load_kw": 100},
    {"name": "Mill", "feeder": "Mill", "load_kw": 2000}
  ],
  "protected_sites": [],
  "history": [
    {"area": "Ash", "start": "2027-01-06 00:00", "end": "2027-01-06 10:00"},
    {"area": "Birch", "start": "2027-01-06 00:00", "end": "2027-01-06 01:00"},
    {"area": "Mill", "start": "2027-01-06 00:00", "end": "2027-01-06 02:00"}
  ],
  "periods": [{"start": "2027-01-08 10:00", "end": "2027-01-08 12:00", "reduction_kw": 2100}]
}
```
**The right answer:** if Mill goes off with just one of the 100 kW areas, that's Birch. It has had 1 hour
off to Ash's 10, and either can go off by its own switch and save the same. SPEC.md picks "feeders with the
lightest recent burden", as does rule 6 in NOTES.md.

**What it did:** it printed `Open feeders: Ash, Mill` and exited with 0. Ash ends with 12:00 off, Birch with
01:00 and Trunk with none.

It doesn't even out. With no history, and the same order on 24 days in a row, **Ash is off for 44 hours and
Birch for 4**, and Trunk never. Add a protected site on Trunk, whose switch wasn't opened anyway, and they get
24 hours each.

README.md's four steps give the same answer, so they share the fault. NOTES.md lets a small area go off "on
the trunk's turn", but here the trunk takes no turn.

### For the owner to decide
Each of these was run. README.md or NOTES.md allows them, but they could hurt a user.
1. **A rota can't be replanned during a wait.** Plan 10:00 to 12:00 with a wait of 30, and then give the real
   outage, to 12:30, as history for a new order at 12:00. It's refused. Cutting the entry back to 12:00 loses
   30 minutes of burden and starts the time on early.
2. **`Back on:` can be untrue if the minimum time on is 0.** With one area, a wait of 30, and periods of 10:00
   to 12:00 and 12:10 to 14:00, it prints `Back on:` 12:30. The area stays off until 14:30.
3. **A wait of one minute can lose a whole period.** Two 1,000 kW areas with a minimum of 240 are ordered
   700 kW for two hours at 10:00, 12:00 and 16:00. The last period saves nothing.
4. **Meters with no power can meet an order.** An area that's waiting until 12:30 is "limited" from 12:00 to
   12:20, and that's printed as 250 kW saved.
5. **Names can still read as a hospital's feeder.** With a hospital on `South`, a second `South` is accepted
   and opened if it has a Cyrillic "о", or ends in U+2800, a blank Braille cell. A name with a full-width
   comma (U+FF0C) isn't quoted.
6. **A limit of 1 W is accepted,** though 0 W isn't. It's an outage in all but name, yet it's applied on a
   protected site's feeder, and counts as time on.
7. **Overshoot has no limit.** For 10 kW, a 10,000 kW area goes off because a 20 kW one has had a minute more.
8. **There's no looking ahead.** Areas of 1,000 and 500 kW are ordered 500 kW, and straight after it 1,000 kW.
   If the larger has the lighter burden, the second period is 500 kW short, though both could be met.
9. **Some areas never take a turn, and not just very small ones.** With 950 kW ordered daily, a 1,000 kW area
   takes 24 turns of 24 and a 900 kW one takes none. A 1,000 kW area below a 1,000 kW trunk likewise takes
   every order of 700 kW. And a hamlet with 10 hours off goes off with its trunk, ahead of an area with 1.
10. **Meter credit goes by the area's size.** In 30 like periods, 100 homes in a 10,000 kW area are limited
    for 58 hours, and 100 in a 200 kW area for 2. If the meters save under 0.01% (1 kW of 10,001), they earn
    nothing and take all 30 turns.
11. **Safe figures cause needless outages and shortfalls.** Two areas whose meters save 250.5 kW each don't
    meet 501 kW, so one goes off. Two whose loads add up to 1,500 kW in every minute are called 200 kW short of
    1,200. Meters that could meet the order in a period's second hour stay idle if they save nothing in its first.
12. **An area with no record takes every tied turn.** Beside one that lost a day a year ago, it took all 10 of
    the orders that came 40 days apart.
13. **Two unlikely trees are slow.** A month of 360 periods for 5,000 areas on separate feeders takes 0.3 s.
    In one chain, 120 periods take 50 s, and README.md warns only of memory. They take 11 s (49 s for 10,000
    areas) if each area hangs from one trunk by an empty feeder, and each order needs them all and another
    feeder, but not the trunk's own load.

### What was tried
- 3,000 random towns with trees, meters, profiles, history and waits, against a separate count of every
  minute. Savings, shortfalls, protection, time on, `Back on:`, every column and the exit code agreed, and
  shuffling the lists changed nothing. In 3 of the 15,846 periods that opened a switch, an area below a trunk
  went off by its own switch while an equal one with a lighter burden stayed on, as in the bug.
- Waits at and past their limits and of the wrong type, odd times, both ends of the calendar, the largest
  numbers, odd names, and towns with no areas or no periods.
- JSON that's cut short, doubled, nested, in UTF-16 or with a repeated field; the program's own output as
  input; a link, a folder and a full disk.
- The library from another project, with every wait from 0 to 240, and a request written out and read back.
