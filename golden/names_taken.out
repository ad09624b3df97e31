e:
  if t1 goto e_to_j else e_to_j_2
e_to_j_2:                 # splits an edge
  t1_3 = a + b            # inserted
  goto j
e_to_j:
  t1_3 = a + b            # saved for reuse
  x = t1_3
  goto j
j:
  y = t1_3                # was a + b
  z = b + a
  return y, z, t1_2
