# a + b is already known on one road into join, and missing on the other.
entry:
  if c goto left else join
left:
  x = a + b
  goto join
join:
  y = a + b
  return y
