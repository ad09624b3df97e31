# A run that stays in spin for ever doesn't need a / b, so it isn't inserted on entry -> spin.
# Try it with --assume-loops-end too, and with --run "a=1 b=0 c=0 d=1".
entry:
  if c goto left else spin
left:
  x = a / b
  goto spin
spin:
  if d goto spin else done
done:
  y = a / b
  return y
