import io
import system { FakeDisk }

with Fs, Disk, FileInfo, FileControl = FakeDisk.new()

// A file whose root leads to one other block.
fn sample() -> List<u8> {
  var writer = Writer.new("mark 1")
  note = writer.put<Text>("a note")
  writer.finish((note.at, note.size, note.checksum))
}

fn read_note(contents: [u8]) -> Text {
  Fs.files["file"] = contents
  reader = Reader.open(io.open("file"), "mark 1")
  (at, size, checksum) = reader.get<(Size, Size, u32)>(reader.root)
  reader.get<Text>(Location { at, size, checksum })
}

test "a value reads back" { expect read_note(sample()) == "a note" }

test "any flipped bit is noticed" {
  var contents = sample()
  contents[each(0..contents.size)] ^= u8(1 << each(0..8))
  expect read_note(contents) fails Damaged {}
}

test "a file that's cut short or added to is noticed" {
  expect read_note(sample()[..each(0..sample().size)]) fails Damaged {}
  expect read_note(sample() + [0]) fails Damaged {}
}
