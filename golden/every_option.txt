e:
  if c goto l else r
l:
  x = a + b
  goto h
r:
  x = a * b
  goto h
h:
  if n goto w else j
w:
  k = a / b
  n = n - 1
  goto h
j:
  y = a + b
  z = a * b
  return y, z
