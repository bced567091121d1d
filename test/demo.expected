   day   depth  true cause
  2.09   0.91%  planet
  3.99   0.61%  neighbor
  7.41   1.36%  planet
 10.55   0.42%  flare
 10.89   0.48%  flare
 12.20   0.59%  neighbor
 18.01   0.93%  planet
 18.53   0.42%  planet
 20.39   0.59%  neighbor
 23.30   0.93%  planet
Planet 0 crossed unobserved on day 12.70.
