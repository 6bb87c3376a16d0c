// The texts that a reader is looking for.
import system
import extra/multi_search { Searcher }

// As in any argument, bytes that aren't UTF-8 are escaped.
pub type Needle = Text where not it.is_empty()

// A record has to contain one of `texts`.
pub data Pattern { texts: Set<Needle>, ignore_case: Bool }

// Returns the options that ask for it, for a message.
pub fn Pattern.options(self) -> Text {
  @texts.map(text => "--match '{text}'").join(" ")
    + if @ignore_case { " --ignore-case" } else { "" }
}

// Looks for all of a pattern's texts at once, so that many take little longer than one.
pub type Matcher { searcher: Searcher }

pub fn Matcher.new(pattern: Pattern) -> Matcher {
  needles = pattern.texts.map(text => system.raw_name_bytes(text))
  searcher = multi_search.compile(needles.map(needle => needle[..]), :first, pattern.ignore_case)
  Matcher { searcher: searcher else panic("no text is empty, and a request's tables fit") }
}

pub fn Matcher.matches(self, text: [u8]) -> Bool { @searcher.has_match(text) }
