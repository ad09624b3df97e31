import ./parser

// The end of the report for a program with this many branches, which no run goes past.
fn missed_of(branch_count: Int) -> Text {
  var source = "b0:\nif 0 goto b1 else z\n"
  for at in 1..branch_count { source.add("b{at}:\nif n goto b{at + 1} else b{at + 1}\n") }
  source.add("b{branch_count}:\ngoto z\nz:\nreturn n")
  describe_missed(parser.parse(source).program, sampler.picked(source))
}

test "five missed edges are listed, and the rest are counted" {
  (count, rest) = each((5, ""), (6, " and 1 more"), (1005, " and 1,000 more"))
  expect missed_of(count)
    == "\nNo run above takes b0 -> b1, b1 -> b2, b2 -> b3, b3 -> b4, "
      + "b4 -> b5{rest}. Use --run to try other inputs.\n"
}
