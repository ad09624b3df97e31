entry:
  k = 0
  if k goto left else join
left:
  goto join
join:
  return k
