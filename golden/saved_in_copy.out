entry:
  goto head
head:
  d = i * i               # saved for reuse
  c = d < n
  if c goto body else done
body:
  e = d                   # was i * i
  s = s + e
  i = i + 1
  goto head_again
head_again:               # repeats head
  d = i * i               # saved for reuse
  c = d < n
  if c goto body else done
done:
  return s, d
