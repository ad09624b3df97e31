entry:
  if c goto left else join
left:
  x = a + b
  goto join
join:
  y = a + b
  return y
