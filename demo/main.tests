import system { FakeLog, FakeStdout }

test "the demo lists both mistakes, and the tokens after them" {
  var stdout = FakeStdout.new()
  code = with Console = edit stdout, Log = FakeLog.new() { main() }
  expect code == 0
  expect stdout.out.utf8_lossy() == """
    1:1   section                 server
    1:8   name                    online
    1:15  operator                \{
    1:18  comment                 # Not a keyword.
    2:3   name                    title
    2:9   operator                =
    2:11  ERROR unclosed_string   "no closing quote
    3:3   name                    max-wait
    3:12  operator                +=
    3:15  number                  1.5e-3
    3:22  ERROR unexpected_bytes  ??
    4:3   name                    cache
    4:9   operator                =
    4:11  switch                  on
    5:1   operator                }

    """
}
