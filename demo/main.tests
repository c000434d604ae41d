import system { FakeDisk, FakeLog, FakeStdout }

// Returns a pixel of one of the bitmap's three panels, as 0xRRGGBB.
fn color_in(file: [u8], panel: Int, x: Int, y: Int) -> u32 {
  file.load_le32(54 + ((367 - y) * 1472 + 8 + panel * 488 + x) * 4) & 0xff_ffff
}

test "both sides end with the merged picture"
    with Fs, Disk, FileInfo, FileControl = FakeDisk.new() {
  var stdout = FakeStdout.new()
  code = with Console = edit stdout, Log = FakeLog.new() { main() }
  expect code == 0
  expect stdout.out.utf8_lossy().ends_with("It's on the right of voyage.bmp.\n")

  file = io.read("voyage.bmp")
  expect file.size == 54 + 1472 * 376 * 4

  // Tuesday's eraser makes a cloud in Monday's sky, and Wednesday's storm was undone.
  expect color_in(file, 0, 70, 60) == 0xa8dcf7
  expect color_in(file, 2, 70, 60) == 0xffffff
  expect color_in(file, 2, 200, 320) == 0x2268ad

  // Monday's sea reached home after Tuesday's whale, and went beneath it.
  expect color_in(file, 2, 330, 296) == 0x4b4276
}
