start:
  goto outer
outer:
  c = i < n
  if c goto outer_to_row else done
outer_to_row:             # splits an edge
  t2 = a + b              # inserted
  goto row
row:
  x = t2                  # was a + b
  i = i + 1
  j = 0
  goto inner
inner:
  d = j >= m
  if d goto outer_again else inner_to_cell
inner_to_cell:            # splits an edge
  t5 = a * b              # inserted
  goto cell
cell:
  y = t5                  # was a * b
  j = j + 1
  goto inner_again
inner_again:              # repeats inner
  d = j >= m
  if d goto outer_again else cell
outer_again:              # repeats outer
  c = i < n
  if c goto row else done
done:
  return i
