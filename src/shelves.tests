import sim
import system { FakeDisk }
import ./findings { Contents }

with Fs, Disk, FileInfo, FileControl = FakeDisk.new()

fn cards() -> Offered {
  Offered {
    found: Found { folder: "proposed", name: "cards", manifest: none },
    contents: Contents {},
  }
}

test "a shelf that's dragged into printing/ during a pass is no longer changed" {
  Fs.files["studio/proposed/cards/ticket.txt"] = "frozen".bytes
  Fs.files["studio/printing/.keep"] = []
  shelves = Shelves.open("studio")
  io.rename("studio/proposed", "studio/printing/monday")

  expect shelves.withdraw(
    io.Folder.open_to_read("studio"),
    cards(),
    is_last_copy: true,
  ) fails RunMoved {}
  expect io.read_text("studio/printing/monday/cards/ticket.txt") == "frozen"
}

test "a run that has had another or an order dropped in it goes back on its shelf, whatever fails" {
  path = "studio/proposed/cards/artwork/ann/{each("frozen/run.json", "bo/note.txt")}"
  Fs.files[path] = json.encode(Manifest { name: "frozen", jobs: [], files: [] }).bytes
  simulate(() => sim.with_crashes(() => {
    {
      shelves = Shelves.open("studio")
      shelves.withdraw(io.Folder.open_to_read("studio"), cards(), is_last_copy: true)
    } catch _ {}
  }))

  Shelves.open("studio").clear_scratch()
  expect Fs.files.has(path)
}
