entry:
  x = 0
  goto test
body:
  y = a * b
  x = x + y
  if p goto change else test
change:
  a = n
  goto test
test:
  n = n - 1
  if n goto body else done
done:
  return x
