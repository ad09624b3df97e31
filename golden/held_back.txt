entry:
  i = 0
  x = 0
  goto head
head:
  c = i < n
  if c goto body else done
body:
  x = a / b
  i = i + 1
  goto head
done:
  return x, i
