   day   depth  true cause
  2.07   0.87%  planet
  2.99   0.20%  flare
  3.99   0.60%  neighbor
  5.16   0.22%  granulation
  7.41   1.25%  planet
  9.51   0.21%  granulation
 10.55   0.38%  flare
 10.89   0.48%  flare
 10.99   0.21%  granulation
 12.22   0.66%  neighbor
 18.01   0.89%  planet
 18.49   0.48%  planet
 19.70   0.21%  pulsation
 20.01   0.20%  pulsation
 20.39   0.61%  neighbor
 23.32   1.00%  planet
 23.68   0.23%  pulsation
Planet 0 crossed unobserved on day 12.70.
