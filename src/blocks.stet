// A file of values that's written once, and read a value at a time.
//
//     mark | block | block | … | root block | root's size (8 bytes) | root's checksum (4 bytes)
//
// Whatever points to a block also holds its checksum, so every byte is checked before it's used.
import bytes { Bytes }
import crc
import io

const footer_size = 12

pub data Location { at: Size, size: Size, checksum: u32 }

// The file isn't as it was written, or is in some other format.
pub data Damaged {}

// The block at `location` is `value`.
pub spec fn has_block<T: Bytes<bytes.Anywhere>>(
  contents: [u8],
  location: Location,
  value: T,
) -> Bool {
  location.at + location.size <= contents.size
    and bytes.spells(contents[location.at..location.at + location.size], value)
}

pub spec fn passes_checksum(contents: [u8], location: Location) -> Bool {
  location.at + location.size <= contents.size
    and crc.crc32c_of(0, contents[location.at..location.at + location.size]) == location.checksum
}

// `contents` was once `intact`. The block at `location` is unchanged, or its checksum shows that it
// isn't.
pub spec fn hides_no_damage(contents: [u8], intact: [u8], location: Location) -> Bool {
  end = location.at + location.size
  if passes_checksum(contents, location) {
    end <= intact.size and contents[location.at..end] == intact[location.at..end]
  }
}

// The footer leads to a block that is `root`.
pub spec fn has_root<T: Bytes<bytes.Anywhere>>(contents: [u8], root: T) -> Bool {
  end = contents.size - footer_size
  end >= 0
    and contents.load_le64(end) <= end
    and bytes.spells(contents[end - contents.load_le64(end)..end], root)
}

pub type Writer { pub readonly contents: List<u8> }

// `mark` names the format.
pub fn Writer.new(mark: Str) -> Writer { Writer { contents: copy mark.bytes } }

pub fn Writer.put<T: Bytes<bytes.Anywhere>>(edit self, value: T) -> Location {
  claim (old @contents).is_prefix_of(@contents)
  claim every file: List<u8> {
    if bytes.is_lossless<T>() and @contents.is_prefix_of(file) { has_block(file, result, value) }
  }

  block = bytes.encode(value)
  location = Location { at: @contents.size, size: block.size, checksum: crc.crc32c(0, block) }
  @contents.extend(block)
  location
}

// Returns the whole file. A reader starts from `root`, which should lead to all the other blocks.
pub fn Writer.finish<T: Bytes<bytes.Anywhere>>(take self, root: T) -> List<u8> {
  claim (old @contents).is_prefix_of(result)
  claim if bytes.is_lossless<T>() { has_root(result, root) }

  location = @put(root)
  @contents.put_le64(u64(location.size))
  @contents.put_le32(location.checksum)
  take @contents
}

pub type Reader { file: io.File, size: Size, pub readonly root: Location }

// Every read of the file so far has agreed with `contents`.
pub spec fn Reader.has_read(self, contents: [u8]) -> Bool {
  @size == contents.size and io.holds(@file.name, contents)
}

pub spec fn Reader.name(self) -> Str { @file.name }

pub fn Reader.open(take file: io.File, mark: Str) -> Reader {
  claim if succeeds { result.name() == (old file).name }
  claim every contents: List<u8> {
    if succeeds and io.holds((old file).name, contents) {
      result.has_read(contents)
        and contents.starts_with(mark)
        and contents.size >= footer_size
        and result.root.size == contents.load_le64(contents.size - footer_size)
        and result.root.at + result.root.size == contents.size - footer_size
    }
  }

  size = file.size()
  footer_at = size - footer_size
  if footer_at < mark.size or file.read_exact(0, mark.size) != mark.bytes { fail Damaged {} }

  footer = file.read_exact(footer_at, footer_size) else fail Damaged {}
  root_size = Size.of(footer.load_le64(0)) else fail Damaged {}
  at = Size.of(footer_at - root_size) else fail Damaged {}
  Reader { file, size, root: Location { at, size: root_size, checksum: footer.load_le32(8) } }
}

// The block is damaged, or the disk has failed a read.
pub spec fn is_unreadable(contents: [u8], location: Location) -> Bool {
  not passes_checksum(contents, location) or io.File.read_exact failed _
}

pub fn Reader.get<T: Bytes<bytes.Anywhere> + Owned>(self, location: Location) -> T {
  claim every contents: List<u8>, value: T {
    if succeeds
        and bytes.is_lossless<T>()
        and @has_read(contents)
        and has_block(contents, location, value) {
      bytes.is_copy(result, value)
    }
  }

  // In a damaged file, a block reads as it was written, or else is refused for its checksum.
  claim every contents: List<u8>, intact: List<u8>, value: T {
    if bytes.is_lossless<T>()
        and @has_read(contents)
        and has_block(intact, location, value)
        and hides_no_damage(contents, intact, location) {
      if succeeds { bytes.is_copy(result, value) } else { is_unreadable(contents, location) }
    }
  }

  if location.size > @size - location.at { fail Damaged {} }

  decode<T>(@file.read_exact(location.at, location.size) else fail Damaged {}, location.checksum)
}

fn decode<T: Bytes<bytes.Anywhere> + Owned>(block: [u8], checksum: u32) -> T {
  if crc.crc32c(0, block) != checksum { fail Damaged {} }

  bytes.try_decode<T>(block) else fail Damaged {}
}

// Blocks that lie together. One read is much faster than a read for each, if they're small.
pub type Run { at: Size, contents: List<u8> }

pub spec fn Run.is_from(self, file: [u8]) -> Bool {
  @at + @contents.size <= file.size and @contents == file[@at..@at + @contents.size]
}

// The blocks from `first` to `last`.
pub fn Reader.read_run(self, first: Location, last: Location) -> Run {
  claim every contents: List<u8> {
    if succeeds and @has_read(contents) { result.is_from(contents) }
  }

  if first.at > last.at or last.size > @size - last.at { fail Damaged {} }

  contents = @file.read_exact(first.at, last.at + last.size - first.at) else fail Damaged {}
  Run { at: first.at, contents }
}

pub fn Run.get<T: Bytes<bytes.Anywhere> + Owned>(self, location: Location) -> T {
  claim every file: List<u8>, value: T {
    if succeeds and bytes.is_lossless<T>() and @is_from(file) and has_block(file, location, value) {
      bytes.is_copy(result, value)
    }
  }

  from = location.at - @at
  decode<T>(@contents.slice(from, from + location.size) else fail Damaged {}, location.checksum)
}

pub fn Reader.is_exactly(self, contents: [u8]) -> Bool { @file.read_exact(0, @size) == contents }
