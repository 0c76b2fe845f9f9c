import system { FakeDisk, FakeLog, FakeStdout }

with Fs, Disk, FileInfo, FileControl = FakeDisk.new()

test "beech takes over from birch, which returns to the clearing and outlasts the flood" {
  set_time_limit(120s)
  var stdout = FakeStdout.new()
  code = with Console = edit stdout, Log = FakeLog.new() { main() }
  expect code == 0
  expect stdout.out.utf8_lossy().lines() == [
    "After 35 years: 820 birch, 22 beech, 47 alder, 20 pine",
    "After 250 years: 151 birch, 1567 beech, 371 alder, 311 pine",
    "After felling 530: 137 birch, 1070 beech, 356 alder, 307 pine",
    "30 years later: 272 birch, 1120 beech, 391 alder, 283 pine",
    "After a road uproots 118: 266 birch, 1040 beech, 391 alder, 251 pine",
    "A year into a flood, with 777 under stress: 267 birch, 1039 beech, 392 alder, 251 pine",
    "After the flood drowns 695 in three years: 302 birch, 346 beech, 407 alder, 258 pine",
    "30 years after the flood: 687 birch, 416 beech, 423 alder, 282 pine",
  ]

  // There's a circle for each plant in each panel, and one for each species in the key.
  picture = io.read_text("wood.svg")
  expect picture.count("<circle") == 909 + 2_400 + 1_870 + 2_066 + 1_948 + 1_949 + 1_313 + 1_808 + 4

  // Only the flood's panel has plants under stress, and the last four have the road's cells.
  expect picture.count("stroke-width='6'") == 777
  expect picture.count("rgb(105,105,110)") == 4 * 551
}
