import ./parser

fn live_at_starts(source: Str) -> List<Bool> {
  at_starts(parser.parse(source.replace("; ", "\n")).program.blocks, "x")
}

test live_at_starts {
  "e:; x = x + 1; goto z; z:; return"                     => [true, false]
  "e:; x = 1; goto z; z:; return x"                       => [false, true]
  "e:; if x goto z else z; z:; return 1"                  => [true, false]
  "e:; if c goto l else z; l:; goto l; z:; y = x; return" => [true, false, true]
}
