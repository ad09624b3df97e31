import ./one_line

fn live_at_starts(source: Str) -> List<Bool> { at_starts(one_line.parse(source).blocks, "x") }

test live_at_starts {
  "e:; x = x + 1; goto z; z:; return"                     => [true, false]
  "e:; x = 1; goto z; z:; return x"                       => [false, true]
  "e:; if x goto z else z; z:; return 1"                  => [true, false]
  "e:; if c goto l else z; l:; goto l; z:; y = x; return" => [true, false, true]
}
