entry:
  x = a / b               # saved for reuse
  if c goto more else done
more:
  x = x                   # was a / b
  goto done
done:
  y = x                   # was a / b
  return x, y
