entry:
  if c goto left else wait
left:
  x = a + b
  goto wait
wait:
  k = k - 1
  if k goto wait else done
done:
  y = a + b
  return y
