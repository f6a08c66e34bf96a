import system { FakeLog, FakeStdout }

test "the demo reopens the bold text, and reports the link that's too wide" {
  var stdout = FakeStdout.new()
  code = with Console = edit stdout, Log = FakeLog.new() { main() }
  expect code == 0
  expect stdout.out.utf8_lossy() == """
    Chat, 60 characters:
    Gale warning for the north pier. (part 1 of 5)
    <b>All boats stay in until noon.</b> (part 2 of 5)
    <b>The ferry will not sail today.</b> (part 3 of 5)
    Call 555 0100 or see (part 4 of 5)
    https://harbor.example/notices/gale (part 5 of 5)

    Display, 128 pixels:
    1/6 Gale warning for the north pier.
    2/6 All boats stay in until noon.
    3/6 The ferry will not sail today.
    4/6 Call 555 0100 or see
    5/6 https://harbor.example/
        had to cut https://harbor.example/notices/gale
    6/6 notices/gale

    """
}
