fn card(id: Id, passage: Str) -> Card { Card { id, summary: "s", citation: "c", passage } }

test "cards are added, replaced and deleted" {
  var collection = Collection.new()
  for id in ["c", "a", "b"] { collection.apply(:add(card(id, "old"))) }
  collection.apply(:replace(card("b", "new")))
  collection.apply(:delete("c"))

  expect collection.sorted_cards() == [card("a", "old"), card("b", "new")]
}

test "a change to the wrong id is refused" {
  var collection = Collection.new()
  collection.apply(:add(card("a", "old")))

  expect collection.apply(:add(card("a", "new"))) fails Refusal.already_exists("a")
  expect collection.apply(:replace(card("b", "new"))) fails Refusal.no_such_card("b")
  expect collection.apply(:delete("A")) fails Refusal.no_such_card("A")
}

test "an id is one word that can't be taken for an option" {
  expect is_id("Hansen-2023_v1.2")
  expect not is_id(each("", "two words", "-x", "é", "a\tb"))
}

test "an id has just letters, digits and three marks" {
  allowed = "abcdefghijklmnopqrstuvwxyzABCDEFGHIJKLMNOPQRSTUVWXYZ0123456789._-"
  char = Char(u8(each(0..256)))
  expect is_id("a{char}") == allowed.char_list().has(char)
}
