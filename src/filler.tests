test "the twenty words are filler, however they're spelled" {
  twenty = "a an and are as at be by for from in is of on or that the to was with"
  expect filler_words.join(" ") == twenty
  for text in "{twenty} The of, (AND) à þe øf ｔｏ wi\u{ad}th was²".words() {
    expect is_filler(terms.parse(text))
  }
}

test "no other word is, nor one with a star or a label, nor a phrase" {
  for text in "no not us who i it then th the* summary:the citation:of passage:a to-be that's".words() {
    expect not is_filler(terms.parse(text))
  }
}
