import ./helpers { fits_in }
import ./words

fn find(parts: [Str], text: Str) -> List<Size> {
  var index = Index.new()
  for part in parts { index.add_part(words.split(part)) }
  phrase = terms.parse(text).phrase
  find_phrase(fits_in(index, phrase), phrase)
}

test "a phrase's words have to be adjacent and in order" {
  parts = ["sea level rise", "level sea", "sea ice level"]
  expect find(parts, "sea level") == [0]
  expect find(parts, "level sea") == [4]
  expect find(parts, "sea") == [0, 5, 7]
  expect find(parts, each("sea rise", "sea wall", "wall", "sea level rise again")).is_empty()
}

test "a phrase doesn't run on into the next part" {
  expect find(["rising sea", "level ground"], "sea level").is_empty()
}

test "a phrase may repeat a word, and overlap itself" {
  expect find(["no no no"], "no no") == [0, 1]
  expect find(["no way"], "no no").is_empty()
}
