entry:
  if c goto left else entry_to_wait
entry_to_wait:            # splits an edge
  x = a + b               # inserted
  goto wait
left:
  x = a + b               # saved for reuse
  goto wait
wait:
  k = k - 1
  if k goto wait else done
done:
  y = x                   # was a + b
  return y
