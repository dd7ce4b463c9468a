import system { FakeEnv, FakeLog, FakeStdin, FakeStdout }

fn run(arguments: List<Text>, input: [u8]) -> (u8, Text) {
  var stdout = FakeStdout.new()
  code = with Env = FakeEnv { arguments },
      Stdin = FakeStdin.new(input),
      Stdout = edit stdout,
      Log = FakeLog.new() {
    main()
  }

  (code, stdout.out.utf8_lossy())
}

test "the demo converts in both directions" {
  expect run([], "a --> b\n") == (0, "a ──► b\n")
  expect run(["--typed"], "a ──► b\n") == (0, "a --> b\n")
}

test "the demo changes just what the kind of text allows" {
  (kind, text) = each(
    ("plain", "@"),
    ("slashes", "# a --> b // @"),
    ("hashes", "// a --> b # @"),
    ("dashes", "'a --> b' -- @"),
    ("markdown", "a --> b\n\n    @"),
  )

  (typed, drawn) = (text.replace("@", "a --> b"), text.replace("@", "a ──► b"))
  expect run(["--kind", kind], typed) == (0, drawn)
  expect run(["--typed", "--kind", kind], typed.replace("-->", "──►"))
    == (0, text.replace("-->", "──►").replace("@", "a --> b"))
}

test "the demo refuses an unknown flag or kind, and input that isn't text" {
  expect run(["--other"], "") == (2, "")
  expect run(["--kind", "other"], "") == (2, "")
  expect run([], [0xff]) == (1, "")
}
