// Reads and writes a program on one line, with "; " between its lines, to keep a test short.
import ./listing
import ./parser
import ./program { Program }

pub fn parse(source: Str) -> Program { parser.parse(source.replace("; ", "\n")).program }

pub fn text(code: Program) -> Text {
  listing.plain(code).lines().map(line => line.trim()).join("; ")
}
