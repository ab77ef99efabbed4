import system { FakeLog, FakeStdout }

test "the demo shows a division, a guess, a regional term, a name and a redundant phrase" {
  var stdout = FakeStdout.new()
  code = with Console = edit stdout, Log = FakeLog.new() { main() }
  expect code == 0
  printed = stdout.out.utf8_lossy()
  expect printed.starts_with("皇后/回头/发现/头发/干/了/。\n皇后回頭發現頭髮[幹]了。\n")
  expect printed.contains("\n這個軟體用了 2 GB 記憶體。\n")
  expect printed.contains("\n這個[程式]\n  the term at 2 could be 程式 or 程序\n")
  expect printed.contains("\n余光中在讀詩，其[餘]的人在吃麵包。\n")
  expect printed.contains("\"回头发现 回頭發現 2\" always loses")
}
