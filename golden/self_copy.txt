entry:
  x = a / b
  if c goto more else done
more:
  x = a / b
  goto done
done:
  y = a / b
  return x, y
