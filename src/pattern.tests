fn finds(texts: [Needle], ignore_case: Bool, text: [u8]) -> Bool {
  Matcher(Pattern { texts: Set.of(texts), ignore_case }).matches(text)
}

test "any one text is enough, and none is a regular expression" {
  expect finds(["/a", "/b"], false, "GET /b")
  expect not finds(["GET .", "/a*"], false, "GET /a")
  expect not finds(["a"], false, "")
}

test "only A to Z have another case" {
  expect finds(["eRROR"], true, "KeyError") and not finds(["error"], false, "KeyError")
  expect not finds(["é", "[", "@"], true, "É\{`")
}

test "a text may have bytes that aren't UTF-8" {
  text = system.decode_file_name([0xff, 'a'])
  expect finds([text], each(true, false), ['x', 0xff, 'a']) and not finds([text], false, "�a")
}

// There are few symbols, so that texts often overlap and nearly match.
type Symbol = Int where 0 <= it <= 3
type Word = List<Symbol> where 1 <= it.size <= 4

fn spelled(symbols: [Symbol]) -> Text { symbols.map(at => "aAb\n"[at..at + 1]).join("") }

test "it finds what looking for each text would" (words: List<Word>, line: List<Symbol>) {
  (texts, text) = (words.map(word => Needle(spelled(word))), spelled(line))
  expect finds(texts, false, text) == texts.any(one => text.contains(one))
  expect finds(texts, true, text)
    == texts.any(one => text.lower_ascii().contains(one.lower_ascii()))
}
