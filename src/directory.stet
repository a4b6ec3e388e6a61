// Finds a block by its key, or by its key's place in order, and reads just one page to do it. It
// also finds all the keys that start in the same way.
part proofs/directory

import bytes { Bytes }
import ./blocks { Damaged, Location }

// A saved directory depends on this, so a change needs a new `generation.format_mark`.
// commands/formats.tests fails if that's forgotten.
const page_size = 128

pub data Entry { key: Text, location: Location }

// `pages` has each page's first key.
pub data Directory { pages: List<Entry> }

data Page { entries: List<Entry> }
Page is Bytes { is_saved = true }

// The file `contents` has this directory, and it was written from `entries`.
pub spec fn Directory.lists(self, entries: [Entry], contents: [u8]) -> Bool {
  entries.strictly_sorted((a, b) => a.key < b.key)
    and @pages.size == entries.size.ceil_div(page_size)
    and every number, page in @pages { is_page(page, number, entries, contents) }
}

spec fn is_page(page: Entry, number: Int, entries: [Entry], contents: [u8]) -> Bool {
  first = number * page_size
  0 <= first < entries.size and page.key == entries[first].key and any saved: Page {
    blocks.has_block(contents, page.location, saved)
      and saved.entries == entries[first..min(first + page_size, entries.size)]
  }
}

pub fn write(edit writer: blocks.Writer, entries: [Entry]) -> Directory {
  require every at in 1..entries.size { entries[at - 1].key < entries[at].key }

  claim (old writer.contents).is_prefix_of(writer.contents)
  claim every file: List<u8> {
    if writer.contents.is_prefix_of(file) { result.lists(entries, file) }
  }

  var pages = List<Entry>()
  for number in 0..entries.size.ceil_div(page_size) {
    invariant pages.size == number and (old writer.contents).is_prefix_of(writer.contents)
    invariant every file: List<u8> {
      if writer.contents.is_prefix_of(file) {
        every done, page in pages { is_page(page, done, entries, file) }
      }
    }

    page = Page { entries: entries[number * page_size..].first_items(page_size) }
    pages.push(Entry { key: page.entries[0].key, location: writer.put(page) })
  }

  Directory { pages }
}

pub fn Directory.find(self, reader: blocks.Reader, key: Str) -> Location? {
  claim every contents: List<u8>, written: List<Entry> {
    if succeeds and reader.has_read(contents) and @lists(written, contents) {
      (result is none) == written.all(entry => entry.key != key) and every entry in written {
        if entry.key == key { result == entry.location }
      }
    }
  }

  page = try @pages.get(@pages.partition_point(each => each.key <= key) - 1)
  entries = reader.get<Page>(page.location).entries
  entries.first_where(entry => entry.key == key)?.location
}

// The entries whose keys start with `prefix`. It reads only the pages that could have one.
pub fn Directory.starting_with(self, reader: blocks.Reader, prefix: Str) -> List<Entry> {
  claim every contents: List<u8>, written: List<Entry> {
    if succeeds and reader.has_read(contents) and @lists(written, contents) {
      result == written.filter(entry => entry.key.starts_with(prefix))
    }
  }

  var found = List<Entry>()
  for number, page in @pages {
    invariant every contents: List<u8>, written: List<Entry> {
      if reader.has_read(contents) and @lists(written, contents) {
        found == written[..min(number * page_size, written.size)].filter(
          entry => entry.key.starts_with(prefix)
        )
      }
    }

    is_too_early = @pages.get(number + 1) is some(next) and next.key <= prefix
    is_too_late = page.key > prefix and not page.key.starts_with(prefix)
    proof skipped_page_has_none(self, number, prefix)
    if is_too_early or is_too_late { continue }

    found.append(
      reader.get<Page>(page.location).entries.filter(entry => entry.key.starts_with(prefix))
    )
  }

  found
}

// `number` comes from the same file, so the file is at fault if there's no such entry.
pub fn Directory.numbered(self, reader: blocks.Reader, number: Size) -> Location {
  claim every contents: List<u8>, written: List<Entry> {
    if succeeds and reader.has_read(contents) and @lists(written, contents) {
      number < written.size and result == written[number].location
    }
  }

  page = @pages.get(number / page_size) else fail Damaged {}
  entries = reader.get<Page>(page.location).entries
  entries.get(number % page_size)?.location else fail Damaged {}
}

// The page that has the entry with this place in order.
pub spec fn page_of(place: Int) -> Int { place / page_size }
pub spec fn first_on(page: Int) -> Int { page * page_size }

pub fn Directory.page_entries(self, reader: blocks.Reader, number: Size) -> List<Entry> {
  claim every contents: List<u8>, intact: List<u8>, written: List<Entry> {
    if reader.has_read(contents)
        and @lists(written, intact)
        and blocks.hides_no_damage(contents, intact, @pages[number].location) {
      if succeeds {
        result == written[number * page_size..min((number + 1) * page_size, written.size)]
      } else {
        blocks.is_unreadable(contents, @pages[number].location)
      }
    }
  }

  reader.get<Page>(@pages[number].location).entries
}

pub fn Directory.all(self, reader: blocks.Reader) -> List<Location> {
  claim every contents: List<u8>, written: List<Entry> {
    if succeeds and reader.has_read(contents) and @lists(written, contents) {
      result == written.map(entry => entry.location)
    }
  }

  var locations = List<Location>()
  for done, page in @pages {
    invariant every contents: List<u8>, written: List<Entry> {
      if reader.has_read(contents) and @lists(written, contents) {
        locations == written[..min(done * page_size, written.size)].map(entry => entry.location)
      }
    }

    locations.append(reader.get<Page>(page.location).entries.map(entry => entry.location))
  }

  locations
}
