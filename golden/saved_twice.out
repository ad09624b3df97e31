entry:
  x = a + b               # saved for reuse
  y = x                   # was a + b
  a = y * 2
  x = a + b               # saved for reuse
  z = x                   # was a + b
  return x, y, z
