test "punctuation and spaces separate words, and case doesn't count" {
  expect split("Sea-level RISE, by 2100!") == ["sea", "level", "rise", "by", "2100"]
  expect split("one\ntwo\u{a0}three—four\u{200b}five") == ["one", "two", "three", "four", "five"]
  expect split(each("", " ", "?!", "\u{301}")).is_empty()
}

test "every kind of apostrophe splits a word in the same way" {
  expect split(each("China's", "China’s", "China\u{2bc}s")) == ["china", "s"]
}

test "accents don't count, however they were typed" {
  expect split(each("Žižek", "Z\u{30c}iz\u{30c}ek", "ZIZEK")) == ["zizek"]
}

test "text that's pasted from a PDF has its plain words" {
  expect split("ﬁnancial de\u{ad}terrence CO₂ crisis¹")
    == ["financial", "deterrence", "co2", "crisis"]
}

test "other scripts have words too" {
  expect split("МИР हिन्दी Straße") == ["мир", "हिन्दी", "strasse"]
}

test "a space between two texts keeps their words apart" (first: Text, second: Text) {
  expect split("{first} {second}") == split(first) + split(second)
}
