e:
  q = a / b
  r = a % b
  return q, r
