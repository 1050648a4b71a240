import system { FakeEnv, FakeLog, FakeStdout }

test "it explains a label that it can pack, and says what's wrong with one that it can't" {
  var stdout = FakeStdout.new()
  env = FakeEnv { arguments: ["BIN A-7", "50% OFF"] }
  code = with Console = edit stdout, Log = FakeLog.new(), Env = env { main() }
  expect code == 0
  expect stdout.out.utf8_lossy() == """
    BIN A-7
    at  mode    entry    switch bits  text bits  text
     0  upper   current            0         25  "BIN A"
     5  signs   shift              5          3  "-"
     6  digits  shift              5          4  "7"
    42 bits + 6 of padding = 48
    bytes: 0a 1b a0 70 75 fe
    read back: BIN A-7

    50% OFF
    can't be packed: no mode has '%' (U+0025) at position 2


    """
}
