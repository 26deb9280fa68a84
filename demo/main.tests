import system { FakeLog, FakeStdout }

test "the games end as they would have without the power cut"
    with Console = FakeStdout.new(), Log = FakeLog.new() {
  expect main() == 0
  printed = Console.out.utf8_lossy()
  expect printed.contains("because the log's disk failed: the power is off.")
  expect printed.contains("Recovered 800 rolls, and cut off 0 torn bytes.")
  expect printed.count("A checkpoint now stands for") == 2
  expect not printed.contains("The summary stood for 0,")

  pins = List.filled_by(20, roll => Int(pins_for(39, roll))).sum()
  expect printed.ends_with("  Lane 40 has {pins} pins from 20 rolls.\n")
}
