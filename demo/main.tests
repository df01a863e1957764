import system { FakeLog, FakeStdout }

test "the seedling is three copied pieces and one new marker" {
  var stdout = FakeStdout.new()
  code = with Console = edit stdout, Log = FakeLog.new() { main() }
  expect code == 0
  expect stdout.out.utf8_lossy().lines().last_items(5) == [
    "Mosaic",
    "  ACGTT...............  Amber or Clover",
    "  .....AGCTTAGCA......  Bramley",
    "  ..............A.....  new",
    "  ...............GACTC  Bramley or Dunmore",
  ]
}
