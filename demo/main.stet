// A filter that uses the package. It redraws the diagrams on its standard input and logs their near
// misses, or with --typed turns them back.

import cli
import io
import redraw

// Redraws the diagrams on standard input.
data Options {
  typed: Bool,              // turn them back
  kind: KindName = :plain,  // the kind of text, or how its language writes comments
}

Options is cli.Cli { kind as "--kind" }

type KindName = plain | slashes | hashes | dashes | markdown

fn main() -> u8 {
  options = cli.read<Options>("demo") catch e { return cli.report(e) }
  kind: redraw.Kind = match options.kind {
    :plain => :plain
    :slashes => :source(redraw.slashes())
    :hashes => :source(redraw.hashes())
    :dashes => :source(redraw.dashes())
    :markdown => :markdown
  }

  if options.typed {
    io.write_stdout(redraw.to_typed(read_input(), kind: kind))
  } else {
    redrawn = redraw.to_drawn(read_input(), kind: kind)
    io.write_stdout(redrawn.text)
    for miss in redrawn.near_misses { io.print_error("{miss}") }
  }

  0
}

data NotUtf8 {}

NotUtf8 is Shown {
  fn text(self) -> LogLine { "the input isn't UTF-8" }
}

fn read_input() -> Text { io.read_stdin().into_text() else fail NotUtf8 {} }
