top:
  x = 0
  if x goto top else done
done:
  return
start:
  y = a + b
  return y
