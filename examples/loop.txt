# The body runs at least once, so a * b can be calculated before the loop.
entry:
  sum = 0
  goto body
body:
  step = a * b
  sum = sum + step
  n = n - 1
  more = n > 0
  if more goto body else done
done:
  return sum
