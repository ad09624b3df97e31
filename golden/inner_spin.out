entry:
  i = 0
  goto head
head:
  c = i < n
  if c goto head_to_body else done
head_to_body:             # splits an edge
  t3 = a * b              # inserted
  goto body
body:
  j = m
  goto spin
spin:
  j = j - 1
  if j goto spin else after
after:
  x = t3                  # was a * b
  i = i + 1
  goto head_again
head_again:               # repeats head
  c = i < n
  if c goto body else done
done:
  return i
