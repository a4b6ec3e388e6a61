import io
import system { FakeDisk }

with Fs, Disk, FileInfo, FileControl = FakeDisk.new()

test "every key is found, on either side of a page's edge, and no other key is" {
  size = each(0, 1, page_size - 1, page_size, page_size + 1, 2 * page_size + 1)
  var writer = blocks.Writer.new("mark")
  entries = List.filled_by(size, n => Entry { key: n.zero_pad(3), location: writer.put(n) })
  directory = write(edit writer, entries)
  Fs.files["file"] = writer.finish(0)
  reader = blocks.Reader.open(io.open("file"), "mark")

  for number, entry in entries {
    expect directory.find(reader, entry.key) == entry.location
    expect directory.find(reader, "{entry.key}x") is none
    expect directory.numbered(reader, number) == entry.location
  }

  for prefix in ["", "/", "0", "1", "12", "127", "128", "1280", "2", "25", "256", "3"] {
    expect directory.starting_with(reader, prefix)
      == entries.filter(entry => entry.key.starts_with(prefix))
  }

  expect directory.find(reader, "") is none
  expect directory.all(reader) == entries.map(entry => entry.location)
  expect directory.numbered(reader, size) fails Damaged {}
}
