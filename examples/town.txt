2027-01-07 08:00 to 10:00  400 kW ordered, 400 kW saved, met
  Limit meters: Thembalethu

2027-01-07 10:00 to 12:00  1,400 kW ordered, 1,500 kW saved, met
  Limit meters: Old Town, Thembalethu
  Open feeders: South 2
  Areas off:    Sawmills

2027-01-07 16:00 to 18:00  2,400 kW ordered, 3,000 kW saved, met
  Limit meters: Old Town
  Open feeders: North 1, North 2, South 1
  Areas off:    Bergsig, Riverside, Thembalethu

2027-01-07 18:00 to 20:00  1,500 kW ordered, 500 kW saved, SHORT by 1,000 kW
  Limit meters: Old Town, Thembalethu

Accumulated shares, from the history and this rota (hours:minutes)
Area           Off  Limited  Burden   Share
Bergsig      04:00    00:00   07:00  32.06%
Market       00:00    00:00   00:00   0.00%
Old Town     00:00    08:00   02:10   9.92%
Riverside    04:00    00:00   05:00  22.90%
Sawmills     02:00    00:00   02:00   9.16%
Thembalethu  02:00    06:00   05:40  25.95%
