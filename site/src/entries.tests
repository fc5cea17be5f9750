fn noun(spelling: Str, meaning: Str = "thing") -> Entry fails Problem {
  Entry.checked(spelling, :noun, :s, meaning)
}

expect noun(" Rør ", " steel \n pipe")
  == Entry { spelling: "rør", kind: :noun, link: :s, meaning: "steel pipe" }

expect Entry.checked("HMS", :abbreviation, :s, "HSE")
  == Entry { spelling: "HMS", kind: :abbreviation, meaning: "HSE" }

expect Entry.checked("-a", :ending, :bare, "the …").spelling == "a"

test "an entry is one word with a meaning" {
  expect noun(" ") fails Problem.no_spelling
  expect noun("21-PSV-1034") fails Problem.tag
  expect noun(each("olje filter", "olje-filter", "olje.", "?")) fails Problem.not_one_word
  expect noun("ø") fails Problem.too_short
  expect noun("rør", " ") fails Problem.no_meaning
}

test "putting an entry replaces only the one of the same spelling and kind" {
  var list = read_list("test; noun; ; test\ntest; command; ; test")
  put(edit list, noun("Test", "trial"))
  put(edit list, noun("rør", "pipe"))
  expect list.map(entry => entry.meaning) == ["trial", "test", "pipe"]
}

test "a bad line is reported by its number" {
  line = each(
    "rør",
    "rør; thing; ; pipe",
    "rør; noun; x; pipe",
    "P-1; noun; ; pump",
    "; ignored",
    "to ord; ignored",
    "P-1; ignored",
  )
  expect read_list("# A comment\n\n{line}") fails BadLine { number: 3, .. }
}

expect read_list("\u{feff}# Saved by Notepad\r\nrør; noun; ; pipe; tube\r\n")[0].meaning
  == "pipe; tube"

test "the starter list has no entry twice, and reads back as it's written" {
  expect starter.size == starter_text.lines().count(line => line.has(';') and line[0] != '#')
  expect read_list(write_list(starter)) == starter
}

test "an ignored word is no entry, and is read once whatever its case" {
  file = read_file("Rør; ignored\r\nrør; noun; ; ignored\n RØR ; ignored ; ;\nO-ring; ignored")
  expect file.ignored == ["rør", "o-ring"] and file.entries.map(entry => entry.id()) == ["rør noun"]
}

test "any word of a text can be ignored, and reads back from the file" (text: Text) {
  var ignored = List<Text>()
  for token in scan("O2 NDT-rapport CH4-FLASKE İẞ ma\u{30a}ler {text}") {
    if token.kind == :word { put_ignored(edit ignored, token.text) }
  }

  list = [noun("rør")]
  expect read_file(write_list(list, ignored: ignored)) == ListFile { entries: list, ignored }
}

test "folding keeps every position" (text: Text) {
  expect fold("İ{text}ẞÆØÅ").size == "İ{text}ẞÆØÅ".size
}
