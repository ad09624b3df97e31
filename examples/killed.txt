# One road assigns to b, so a / b has to be calculated again there. The road through skip never
# needs it, which is just as well, since b is 0.
entry:
  if b goto first else skip
first:
  x = a / b
  if c goto change else join
change:
  b = b * 2
  goto wait
wait:
  z = x
  goto join
join:
  y = a / b
  return x, y
skip:
  return 0, 0
