// The files in src/golden are generations that this build and earlier ones published. There's one
// for each format, named format-N, with the cards c000 to c299. Never replace a file.
const files = embed "../golden/"

// Every test of "each format" goes up to this one, which is the one that this build writes.
const latest_format = 4

pub fn golden_file(name: Str) -> List<u8> {
  copy files.first_where(file => file.0 == name)?.1 else panic("src/golden has no such file")
}

pub fn latest_format_file() -> List<u8> { golden_file("format-{latest_format}") }

// Like `each`, these two run the test that calls them once for every choice.
pub fn each_format_file() -> List<u8> { golden_file("format-{each(1..=latest_format)}") }
pub fn each_earlier_format_file() -> List<u8> { golden_file("format-{each(1..latest_format)}") }
