2027-01-08 02:00 to 04:00  700 kW ordered, 700 kW saved, met
  Open feeders: Birch, Cedar
  Areas off:    Birch, Cedar

2027-01-08 10:00 to 12:00  700 kW ordered, 1,050 kW saved, met
  Limit meters: Ash
  Open feeders: Mill
  Areas off:    Mill

2027-01-08 18:00 to 20:00  250 kW ordered, 250 kW saved, met
  Limit meters: Ash

2027-01-09 10:00 to 12:00  700 kW ordered, 950 kW saved, met
  Limit meters: Ash
  Open feeders: Birch, Cedar
  Areas off:    Birch, Cedar

Accumulated shares, from the history and this rota (hours:minutes)
Area     Off  Limited  Burden   Share
Ash    00:00    21:00   03:15  24.53%
Birch  04:00    00:00   04:00  30.19%
Cedar  04:00    00:00   04:00  30.19%
Mill   02:00    00:00   02:00  15.09%
