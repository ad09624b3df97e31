entry:
  goto head
head:
  d = i * i
  c = d < n
  if c goto body else done
body:
  e = i * i
  s = s + e
  i = i + 1
  goto head
done:
  return s, d
