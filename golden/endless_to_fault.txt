entry:
  if c goto left else spin
left:
  x = a / b
  goto spin
spin:
  if d goto spin else done
done:
  y = a / b
  return y
