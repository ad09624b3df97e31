outer:
  c = i < n
  if c goto row else done
row:
  x = a + b
  i = i + 1
  j = 0
  goto inner
inner:
  d = j >= m
  if d goto outer else cell
cell:
  y = a * b
  j = j + 1
  goto inner
done:
  return i
