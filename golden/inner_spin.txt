entry:
  i = 0
  goto head
head:
  c = i < n
  if c goto body else done
body:
  j = m
  goto spin
spin:
  j = j - 1
  if j goto spin else after
after:
  x = a * b
  i = i + 1
  goto head
done:
  return i
