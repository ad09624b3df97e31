# The body may never run, so a / b can't be calculated before the loop, and nothing moves.
# Try it with --rotate-loops, and with --run "a=12 b=4 n=100" and --run "a=12 b=0 n=0".
entry:
  i = 0
  x = 0
  goto head
head:
  c = i < n
  if c goto body else done
body:
  x = a / b
  i = i + 1
  goto head
done:
  return x, i
