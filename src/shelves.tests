import system { FakeDisk }

with Fs, Disk, FileInfo, FileControl = FakeDisk.new()

test "a shelf that's dragged into printing/ during a pass is no longer changed" {
  Fs.files["studio/proposed/cards/ticket.txt"] = "frozen".bytes
  Fs.files["studio/printing/.keep"] = []
  shelves = Shelves.open("studio")
  io.rename("studio/proposed", "studio/printing/monday")

  expect shelves.withdraw(Found {
    folder: "proposed",
    name: "cards",
    manifest: none,
  }) fails RunMoved {}

  expect io.read_text("studio/printing/monday/cards/ticket.txt") == "frozen"
}
