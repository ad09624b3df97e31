entry:
  if c goto left else right
left:
  x = a * b
  u = a - b
  goto join
right:
  x = a * b
  v = a - b
  goto join
join:
  y = a * b
  w = a - b
  return x, y, w
