entry:
  t1 = a + b              # saved for reuse
  x = t1
  y = t1                  # was a + b
  a = y * 2
  t1 = a + b              # saved for reuse
  x = t1
  z = t1                  # was a + b
  return x, y, z
