e:
  if n goto l else z
l:
  x = a * b
  n = n - 1
  if n goto l else z
z:
  return n
