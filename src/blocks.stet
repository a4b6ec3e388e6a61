// A file of values that's written once, and read a value at a time.
//
//     mark | block | block | … | root block | root's size (8 bytes) | root's checksum (4 bytes)
//
// Whatever points to a block also holds its checksum, so every byte is checked before it's used.
import bytes { Bytes }
import crc
import io

const footer_size = 12

pub data Location { at: Size, size: Size, checksum: u32 }

// The file isn't as it was written, or is in some other format.
pub data Damaged {}

// The block at `location` is `value`.
pub spec fn has_block<T: Bytes<bytes.Anywhere>>(
  contents: [u8],
  location: Location,
  value: T,
) -> Bool {
  location.at + location.size <= contents.size
    and bytes.spells(contents[location.at..location.at + location.size], value)
}

// The footer leads to a block that is `root`.
pub spec fn has_root<T: Bytes<bytes.Anywhere>>(contents: [u8], root: T) -> Bool {
  end = contents.size - footer_size
  end >= 0
    and contents.load_le64(end) <= end
    and bytes.spells(contents[end - contents.load_le64(end)..end], root)
}

pub type Writer { pub readonly contents: List<u8> }

// `mark` names the format.
pub fn Writer.new(mark: Str) -> Writer { Writer { contents: copy mark.bytes } }

pub fn Writer.put<T: Bytes<bytes.Anywhere>>(edit self, value: T) -> Location {
  claim (old @contents).is_prefix_of(@contents)
  claim every file: List<u8> {
    if bytes.is_lossless<T>() and @contents.is_prefix_of(file) { has_block(file, result, value) }
  }

  block = bytes.encode(value)
  location = Location { at: @contents.size, size: block.size, checksum: crc.crc32c(0, block) }
  @contents.extend(block)
  location
}

// Returns the whole file. A reader starts from `root`, which should lead to all the other blocks.
pub fn Writer.finish<T: Bytes<bytes.Anywhere>>(take self, root: T) -> List<u8> {
  claim (old @contents).is_prefix_of(result)
  claim if bytes.is_lossless<T>() { has_root(result, root) }

  location = @put(root)
  @contents.put_le64(u64(location.size))
  @contents.put_le32(location.checksum)
  take @contents
}

pub type Reader { file: io.File, size: Size, pub readonly root: Location }

// Every read of the file so far has agreed with `contents`.
pub spec fn Reader.has_read(self, contents: [u8]) -> Bool { io.holds(@file.name, contents) }

pub spec fn Reader.name(self) -> Str { @file.name }

pub fn Reader.open(take file: io.File, mark: Str) -> Reader {
  claim if succeeds { result.name() == (old file).name }
  claim every contents: List<u8> {
    if succeeds and result.has_read(contents) {
      contents.starts_with(mark)
        and contents.size >= footer_size
        and result.root.size == contents.load_le64(contents.size - footer_size)
        and result.root.at + result.root.size == contents.size - footer_size
    }
  }

  size = file.size()
  footer_at = size - footer_size
  if footer_at < mark.size or file.read_exact(0, mark.size) != mark.bytes { fail Damaged {} }

  footer = file.read_exact(footer_at, footer_size) else fail Damaged {}
  root_size = Size.of(footer.load_le64(0)) else fail Damaged {}
  at = Size.of(footer_at - root_size) else fail Damaged {}
  Reader { file, size, root: Location { at, size: root_size, checksum: footer.load_le32(8) } }
}

pub fn Reader.get<T: Bytes<bytes.Anywhere> + Owned>(self, location: Location) -> T {
  claim every contents: List<u8>, value: T {
    if succeeds
        and bytes.is_lossless<T>()
        and @has_read(contents)
        and has_block(contents, location, value) {
      bytes.is_copy(result, value)
    }
  }

  if location.size > @size - location.at { fail Damaged {} }

  block = @file.read_exact(location.at, location.size) else fail Damaged {}
  if crc.crc32c(0, block) != location.checksum { fail Damaged {} }

  bytes.try_decode<T>(block) else fail Damaged {}
}

pub fn Reader.is_exactly(self, contents: [u8]) -> Bool { @file.read_exact(0, @size) == contents }
