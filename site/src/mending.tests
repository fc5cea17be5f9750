import ./tokens { scan }

test "each mend replaces its words, and the rest stays" {
  tokens = scan("a b, c d e")
  mends = [
    Mend { first: 0, last: 2, replacement: "ab" },
    Mend { first: 7, last: 9, replacement: "d-e" },
  ]
  expect mended(tokens, mends) == "ab, c d-e"
}

expect is_phrase(scan("olje filter hus"), 0, 4)
expect not is_phrase(scan("olje filter "), 0, 3)

test "a phrase ends at punctuation, a line end or a tag" {
  between =
    each(", ", ". ", "\n", " \n", "\r\n", "\t", "/", " - ", "- ", " – ", " «", " P-1 ", "   ")
  tokens = scan("olje{between}filter")
  expect not is_phrase(tokens, 0, tokens.size - 1)
}
