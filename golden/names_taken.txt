e:
  if t1 goto e_to_j else j
e_to_j:
  x = a + b
  goto j
j:
  y = a + b
  z = b + a
  return y, z, t1_2
