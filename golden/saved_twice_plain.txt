entry:
  x = a + b
  y = a + b
  a = y * 2
  x = a + b
  z = a + b
  return x, y, z
