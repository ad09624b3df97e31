entry:
  k = 100
  c = n == k
  if c goto done else spin
spin:
  goto spin
done:
  return n
