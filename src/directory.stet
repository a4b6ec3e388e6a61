// Finds a block by its key, or by its key's place in order, and reads just one page to do it.
import bytes { Bytes }
import ./blocks { Damaged, Location }

// A saved directory depends on this, so a change needs a new `generation.format_mark`.
// formats.tests fails if that's forgotten.
const page_size = 128

pub data Entry { key: Text, location: Location }

// `pages` has each page's first key.
pub data Directory { pages: List<Entry> }

data Page { entries: List<Entry> }
Page is Bytes { is_saved = true }

pub fn write(edit writer: blocks.Writer, entries: [Entry]) -> Directory {
  require every at in 1..entries.size { entries[at - 1].key < entries[at].key }

  var pages = List<Entry>()
  for page in entries.chunks(page_size) {
    pages.push(Entry { key: page[0].key, location: writer.put(Page { entries: page }) })
  }

  Directory { pages }
}

pub fn Directory.find(self, reader: blocks.Reader, key: Str) -> Location? {
  page = try @pages.get(@pages.partition_point(each => each.key <= key) - 1)
  entries = reader.get<Page>(page.location).entries
  entries.first_where(entry => entry.key == key)?.location
}

// `number` comes from the same file, so the file is at fault if there's no such entry.
pub fn Directory.numbered(self, reader: blocks.Reader, number: Size) -> Location {
  page = @pages.get(number / page_size) else fail Damaged {}
  entries = reader.get<Page>(page.location).entries
  entries.get(number % page_size)?.location else fail Damaged {}
}

pub fn Directory.all(self, reader: blocks.Reader) -> List<Location> {
  var locations = List<Location>()
  for page in @pages {
    for entry in reader.get<Page>(page.location).entries { locations.push(entry.location) }
  }

  locations
}
