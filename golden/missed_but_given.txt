entry:
  k = 100
  c = n == k
  if c goto left else join
left:
  x = a + b
  goto join
join:
  y = a + b
  return y
