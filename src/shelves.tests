import system { FakeDisk }

with Fs, Disk, FileInfo, FileControl = FakeDisk.new()

test "a shelf that's dragged into printing/ during a pass is no longer changed" {
  Fs.files["studio/proposed/cards/ticket.txt"] = "frozen".bytes
  Fs.files["studio/printing/.keep"] = []
  shelves = Shelves.open("studio")
  io.rename("studio/proposed", "studio/printing/monday")

  found = Found { folder: "proposed", name: "cards", manifest: none }
  expect shelves.withdraw(found, is_last_copy: true) fails RunMoved {}
  expect io.read_text("studio/printing/monday/cards/ticket.txt") == "frozen"
}
