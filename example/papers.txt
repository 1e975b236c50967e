paper Daily Courier
  days mon-sat 1929..1931
  break every 12-25
  break 1930-04-18              # Good Friday

paper Sunday Echo
  days sun 1930..1931
  complete 1930..1931           # It never missed a week.
