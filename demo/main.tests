import system { FakeEnv, FakeLog, FakeStdout }

fn run_demo(take arguments: List<Text>) -> (u8, Text) {
  var stdout = FakeStdout.new()
  exit_code = with Console = edit stdout, Log = FakeLog.new(), Env = FakeEnv { arguments } {
    main()
  }

  (exit_code, stdout.out.utf8_lossy())
}

test "the demo accounts for every format" {
  (exit_code, output) = run_demo(["text/*;q=0.5, application/json, text/csv;q=0"])
  expect exit_code == 0
  expect output.lines() == [
    "Answer in application/json, because of application/json",
    "  1000 application/json, by application/json",
    "  500 text/html;charset=utf-8, by text/*;q=0.5",
    "  unmatched application/ld+json",
    "  refused text/csv, by text/csv;q=0",
  ]
}

test "without a header, the program's favorite wins" {
  expect run_demo([]).1.starts_with("Answer in application/json, because of */*\n")
}

test "the demo says when nothing will do" {
  expect run_demo(["image/*"]).1.starts_with("No format is acceptable\n")
}

test "a malformed header gets no answer" { expect run_demo(["text/html;q=2"]) == (1, "") }
