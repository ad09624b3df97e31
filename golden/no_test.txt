entry:
  if p goto one else two
one:
  p = 0
  if q goto two else either
two:
  q = 0
  goto one
either:
  if p goto body else other
other:
  if r goto body else last
body:
  r = 0
  goto either
last:
  x = a + b
  if p goto last else done
done:
  return x
