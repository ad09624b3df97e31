entry:
  i = 0
  goto head
head:
  c = i < 20
  if c goto body else last
body:
  x = a * b
  i = i + 1
  goto head
last:
  if i goto done else entry
done:
  return x
