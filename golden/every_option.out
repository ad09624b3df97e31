e:
  if c goto l else r
l:
  x = a + b               # saved for reuse
  t2 = a * b              # inserted
  goto h
r:
  t2 = a * b              # saved for reuse
  x = t2
  x = a + b               # inserted
  goto h
h:
  if n goto h_to_w else j
h_to_w:                   # splits an edge
  t3 = a / b              # inserted
  goto w
w:
  k = t3                  # was a / b
  n = n - 1
  goto h_again
h_again:                  # repeats h
  if n goto w else j
j:
  y = x                   # was a + b
  z = t2                  # was a * b
  return y, z
