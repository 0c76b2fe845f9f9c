import system { FakeDisk, FakeLog, FakeStdout }

with Fs, Disk, FileInfo, FileControl = FakeDisk.new()

test "birch comes first, beech takes over, and birch returns to the clearing" {
  set_time_limit(120s)
  var stdout = FakeStdout.new()
  code = with Console = edit stdout, Log = FakeLog.new() { main() }
  expect code == 0
  expect stdout.out.utf8_lossy().lines() == [
    "After 35 years: 820 birch, 22 beech, 47 alder, 20 pine",
    "After 250 years: 151 birch, 1567 beech, 371 alder, 311 pine",
    "After felling 530: 137 birch, 1070 beech, 356 alder, 307 pine",
    "30 years later: 272 birch, 1120 beech, 391 alder, 283 pine",
  ]

  // There's a circle for each plant in each panel, and one for each species in the key.
  picture = io.read_text("wood.svg")
  expect picture.count("<circle") == 909 + 2_400 + 1_870 + 2_066 + 4
}
