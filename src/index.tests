import ./helpers { fits_in }
import ./words

fn find(fields: [Str], text: Str) -> List<Size> {
  var index = Index.new()
  for field in fields { index.add_field(words.split(field)) }
  phrase = terms.parse(text).phrase
  find_phrase(fits_in(index, phrase), phrase)
}

test "a phrase's words have to be adjacent and in order" {
  fields = ["sea level rise", "level sea", "sea ice level"]
  expect find(fields, "sea level") == [0]
  expect find(fields, "level sea") == [4]
  expect find(fields, "sea") == [0, 5, 7]
  expect find(fields, each("sea rise", "sea wall", "wall", "sea level rise again")).is_empty()
}

test "a phrase doesn't run on into the next field" {
  expect find(["rising sea", "level ground"], "sea level").is_empty()
}

test "a phrase may repeat a word, and overlap itself" {
  expect find(["no no no"], "no no") == [0, 1]
  expect find(["no way"], "no no").is_empty()
}
