import file_details
import system { FakeDisk, FileTime }
import tasks
import unicode
import ./frozen { Record, Verdict }
import ./samples { note_text }

fn disk_with_order() -> FakeDisk {
  var disk = FakeDisk.new()
  disk.files["orders/ann/note.txt"] = note_text().bytes
  disk.files["orders/ann/art.pdf"] = "first".bytes
  disk
}

with Fs, Disk, FileInfo, FileControl = disk_with_order()

fn read_with(edit known: Digests) -> List<Reading> {
  read_all(io.Folder.open_to_read("orders"), edit known)
}

fn read_afresh() -> List<Reading> {
  var known = Digests.new()
  read_with(edit known)
}

fn artwork(name: Str, contents: Str) -> FileDigest {
  FileDigest { name, sha256: digests.of_bytes(contents) }
}

test "an order is its note and its other files, apart from clutter" {
  Fs.files["orders/ann/plates/black.pdf"] = "second".bytes
  for name in [".DS_Store", "ann/note.txt~", "ann/.git/HEAD", "ann/plates/Thumbs.db"] {
    Fs.files["orders/{name}"] = []
  }

  files = [artwork("art.pdf", "first"), artwork("plates/black.pdf", "second")]
  expect read_afresh() == [:complete(Order { ..samples.order("ann"), artwork: files })]
}

test "only the note at the top of an order's folder isn't artwork" {
  Fs.files["orders/ann/plates/note.txt"] = "second".bytes
  expect read_afresh() is [:complete(order)]
    and order.artwork == [artwork("art.pdf", "first"), artwork("plates/note.txt", "second")]
}

test "each order that can't be used says why, and the others are still read" {
  Fs.files["orders/b.zip"] = []
  Fs.files["orders/c/art.pdf"] = []
  Fs.files["orders/d/note.txt"] = note_text().bytes
  Fs.files["orders/e/note.txt"] = "hello".bytes
  Fs.files["orders/f/note.txt"] = [0xff]

  readings = read_afresh()
  expect readings[0] is :complete(_)
  expect readings[1..5] == [
    :unusable("b.zip", "it isn't a folder"),
    :unusable("c", "it has no note.txt"),
    :unusable("d", "it has no artwork"),
    :unusable("e", "its note has no \"size:\" line"),
  ]
  expect readings[5] is :unusable("f", reason) and reason.contains("UTF-8")
}

test "a link isn't followed" {
  Fs.files["secret"] = []
  file_details.make_symlink("../../secret", "orders/ann/logo.pdf")
  expect read_afresh() == [:unusable("ann", "logo.pdf isn't an ordinary file")]
}

test "an order isn't used while one of its files is being written" {
  upload = io.open_to_write("orders/ann/art.pdf")
  expect read_afresh() == [:unusable("ann", "art.pdf is still being written")]
  upload.close()
  expect read_afresh()[0] is :complete(_)
}

test "an edit is noticed even if it keeps the file's size and modification time" {
  var known = Digests.new()
  long_ago = FileTime.from_seconds(1_000)
  file_details.set_times("orders/ann/art.pdf", long_ago, long_ago)
  _ = tasks.sleep(each(0s, 1m))
  before = read_with(edit known)
  known.forget_unused()
  expect read_with(edit known) == before

  file = io.open_to_write("orders/ann/art.pdf")
  file.write_at(0, "FIRST")
  file.close()
  file_details.set_times("orders/ann/art.pdf", long_ago, long_ago)
  expect read_with(edit known)[0] is :complete(order)
    and order.artwork == [artwork("art.pdf", "FIRST")]
}

fn verdict() -> Verdict { Record.new().judge(read_afresh()[0]) }

table Ink | text: Str {
  black   | "black"
  sand    | "Sand"
  brandy  | "brandy"
  andes   | "Andes green"
  grand   | "égrand 2"
  accent  | "andé"
}

// The ways in which people join the names of inks.
table Joiner | text: Str {
  comma      | ", "
  bare_comma | ","
  word       | " and "
  capitals   | "\u{a0}AND\t"
  hyphens    | "-And-"
  brackets   | " (and) "
  oxford     | ", and "
  ampersand  | "&"
  plus       | " + "
  slash      | "/"
  semicolon  | "; "
}

test "an order is only used if each ink that its client meant has been counted" (
  first: Ink,
  others: List<(Joiner, Ink)>,
) {
  line = first.text + others.map(((joiner, ink)) => joiner.text + ink.text).join("")
  Fs.files["orders/ann/note.txt"] = note_text(inks: line).bytes
  if others.all(((joiner, _)) => joiner is :comma | :bare_comma) {
    meant = Set.of([first] + others.map(((_, ink)) => ink))
    expect verdict() is :open
    expect read_afresh() is [:complete(order)] and order.note.inks.size == meant.size
  } else {
    expect verdict() is :warn(warning) and warning.contains("with commas")
  }
}

table Upload  | path: Str                  | is_unfinished: Bool | is_artwork: Bool {
  front       | "front.pdf"                | false               | true
  plate       | "plates/black.pdf"         | false               | true
  partner     | "logo.partner"             | false               | true
  counterpart | "counterpart"              | false               | true
  middle      | "back.part.pdf"            | false               | true
  in_folder   | "first.part/back.pdf"      | false               | true
  firefox     | "front.pdf.part"           | true                | true
  winscp      | "plates/red.pdf.FilePart"  | true                | true
  chrome      | "Unconfirmed 1.CRDOWNLOAD" | true                | true
  hidden      | ".front.pdf.part"          | false               | false
}

test "an order is only used if it has something to print, and all of that has arrived" (
  is_empty: Map<Upload, Bool>,
) {
  io.remove("orders/ann/art.pdf")
  for upload, has_nothing in is_empty {
    Fs.files["orders/ann/{upload.path}"] = if has_nothing { "".bytes } else { "ink".bytes }
  }

  unfinished = is_empty.keys().filter(upload => upload.is_unfinished)
  if not unfinished.is_empty() {
    expect verdict() is :warn(warning)
      and unfinished.any(upload => warning.ends_with(": {upload.path} is still being written."))
  } else if is_empty.any((upload, has_nothing) => upload.is_artwork and not has_nothing) {
    expect verdict() is :open
  } else {
    expect verdict() is :warn(warning) and warning.contains("it has no artwork")
  }
}

// What people write next to a word. The second accent is a mark of its own, as a Mac saves it.
table Filler | text: Str  | is_letters: Bool {
  prefix     | "place"    | true
  suffix     | "s"        | true
  accent     | "É"        | true
  mark       | "e\u{301}" | true
  space      | " "        | false
  hard_space | "\u{a0}"   | false
  hyphen     | "-"        | false
  underscore | "_"        | false
  digit      | "2"        | false
  brackets   | " (1)"     | false
  label      | " until: " | false
  quote      | "”"        | false
}

type Casing = lower | upper | title
type Piece = word(Casing) | filler(Filler)
type Pieces = List<Piece> where it.size <= 6

fn spell(pieces: [Piece], word: Str) -> Text {
  pieces
    .map(piece => match piece {
      :word(:lower) => Text(word)
      :word(:upper) => word.upper_ascii()
      :word(:title) => word[..1].upper_ascii() + word[1..]
      :filler(filler) => Text(filler.text)
    })
    .join("")
}

fn has_word_alone(pieces: [Piece]) -> Bool {
  for at, piece in pieces {
    is_alone = [at - 1, at + 1].all(next => {
      pieces.get(next) is none or (pieces[next] is :filler(filler) and not filler.is_letters)
    })

    if piece is :word(_) and is_alone { return true }
  }

  false
}

test "an order is only used if none of its remarks may be a hold" (
  remarks: [Pieces; 2],
  has_hold_line: Bool,
) {
  hold = if has_hold_line { "hold: 2027-03-10\n" } else { "" }
  lines = remarks.map(pieces => spell(pieces, "hold"))
  Fs.files["orders/ann/note.txt"] = "{lines[0]}\n{note_text()}{hold}{lines[1]}".bytes
  if remarks.find_where(pieces => has_word_alone(pieces)) is some(at) {
    expect verdict() is :warn(warning) and warning.contains("\"{unicode.trim(lines[at])}\"")
  } else {
    expect verdict() is :open
  }
}

// The rest of a file's path. It's `is_text` if it has ".txt", and is beside the note and not
// ignored.
table Naming | start: Str | end: Str       | is_text: Bool {
  plain      | ""         | ".txt"         | true
  capitals   | ""         | ".TXT"         | true
  backup     | ""         | ".txt.bak"     | true
  text_first | "1.txt "   | ""             | true
  picture    | ""         | ".pdf"         | false
  no_dot     | ""         | " txt"         | false
  hidden     | "."        | ".txt"         | false
  editor     | ""         | ".txt~"        | false
  below      | "old/"     | ".txt"         | false
  folder     | ""         | ".txt.d/a.pdf" | false
}

test "an order is only used if no other file beside its note may be a note" (
  pieces: Pieces,
  naming: Naming,
) {
  name = naming.start + spell(pieces, "note") + naming.end
  Fs.files["orders/ann/{name}"] = note_text(quantity: 5_000).bytes
  if naming.is_text and has_word_alone(pieces) and name != "note.txt" {
    expect verdict() is :warn(warning) and warning.contains("\"{name}\"")
  } else {
    expect verdict() is :open
  }
}
