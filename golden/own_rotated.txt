entry:
  i = 0
  s = 0
  goto head
head:
  m = n - 1
  c = i < m
  if c goto body else done
body:
  q = a / b
  s = s + q
  i = i + 1
  goto head
done:
  r = n - 1
  return s, r
