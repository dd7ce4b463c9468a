import system { FakeEnv, FakeLog, FakeStdin, FakeStdout }

fn run(arguments: List<Text>, input: [u8]) -> (u8, Text) {
  var stdout = FakeStdout.new()
  code = with Env = FakeEnv { arguments },
      Stdin = FakeStdin.new(input),
      Stdout = edit stdout,
      Log = FakeLog.new() {
    main()
  }

  (code, stdout.out.utf8_lossy())
}

test "it converts in both directions" {
  expect run([], "a --> b\n") == (0, "a ──► b\n")
  expect run(["--typed"], "a ──► b\n") == (0, "a --> b\n")
}

test "it refuses an unknown flag, and input that isn't text" {
  expect run(["--other"], "") == (2, "")
  expect run([], [0xff]) == (1, "")
}
