entry:
  y = n - 1
  goto head
head:
  c = n - 1
  if c goto body else done
body:
  n = c
  j = 2
  goto inner
inner:
  x = a * b
  j = j - 1
  if j goto inner else head
done:
  return y
