e:
  x = a + b
  a = a + b
  y = a + b
  if c goto l else j
l:
  b = b
  goto j
j:
  z = a + b
  return x, y, z
