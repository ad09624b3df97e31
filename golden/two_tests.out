entry:
  i = 0
  goto head
head:
  c = i < n
  if c goto also else head_again
also:
  t2 = a - b              # saved for reuse
  d = t2
  if d goto also_to_body else head_again
also_to_body:             # splits an edge
  t3 = a * b              # inserted
  goto body
body:
  x = t3                  # was a * b
  i = i + 1
  if skip goto head_again_2 else rest
rest:
  y = a + b
  goto head_again_2
head_again_2:             # repeats head
  c = i < n
  if c goto also_again else head_again
also_again:               # repeats also
  d = t2                  # was a - b
  if d goto body else head_again
head_again:
  return i
