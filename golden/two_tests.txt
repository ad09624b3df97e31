entry:
  i = 0
  goto head
head:
  c = i < n
  if c goto also else head_again
also:
  d = a - b
  if d goto body else head_again
body:
  x = a * b
  i = i + 1
  if skip goto head else rest
rest:
  y = a + b
  goto head
head_again:
  return i
