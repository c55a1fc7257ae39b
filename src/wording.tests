test "case, accents, spacing and punctuation don't matter" {
  expect normalize("  Night-BAKER.\n") == "night baker"
  expect normalize("Préposé à l’entretien") == "prepose a l entretien"
  expect normalize("PREPOSE A L'ENTRETIEN") == "prepose a l entretien"
  expect normalize("Pre\u{301}pose\u{301}\u{a0}a l`entretien") == "prepose a l entretien"
  expect normalize("Manœuvre") == "manoeuvre"
  expect normalize("\u{feff}bou\u{ad}langer") == "boulanger"
  expect normalize("???") == ""
}

test "word order, digits, symbols and other scripts do" {
  expect normalize("manager, assistant") != normalize("assistant manager")
  expect normalize("Class 1 driver") == "class 1 driver"
  expect normalize("C++ developer") == "c++ developer"
  expect normalize("厨师") == "厨师"
  expect normalize("👮") != normalize("👷")
}

test "words are parted by single spaces" (text: Text) {
  normal = normalize(text)
  expect not normal.contains("  ") and normal == normal.trim()
}
