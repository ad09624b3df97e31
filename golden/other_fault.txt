entry:
  if c goto left else join
left:
  x = a / b
  goto join
join:
  z = k + 1
  y = a / b
  return y
