entry:
  k = 100
  c = n == k
  if c goto one else out
one:
  if n goto two else out
two:
  if n goto three else three
three:
  if n goto out else four
four:
  if n goto one else out
out:
  return n
