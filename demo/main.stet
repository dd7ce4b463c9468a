// A filter that uses the package. It redraws the diagrams on its standard input and logs their near
// misses, or with --typed turns them back.

import io
import redraw

fn main() -> u8 {
  match Env.args() {
    [] => {
      redrawn = redraw.to_drawn(read_input())
      io.write_stdout(redrawn.text)
      for miss in redrawn.near_misses { io.print_error("{miss}") }
    }
    [flag] if flag == "--typed" => io.write_stdout(redraw.to_typed(read_input()))
    else => return io.report(2, "usage: demo [--typed] < FILE")
  }

  0
}

data NotUtf8 {}

NotUtf8 is Shown {
  fn text(self) -> LogLine { "the input isn't UTF-8" }
}

fn read_input() -> Text { io.read_stdin().into_text() else fail NotUtf8 {} }
