// Finds what a hire has typed in a piece of text, and cuts a passage around it.
import calls
import unicode

const longest_phrase = 100
const characters_each_side = 40

pub type Phrase { folded: Text }

pub fn Phrase.new(typed: Str) -> Phrase {
  claim fails == (unicode.trim(typed).char_count() > 100)

  // What's typed is found in itself, and is never refused if it's no longer than a title may be.
  claim if typed.char_count() <= 100 { succeeds }
  claim if succeeds { result.is_in(typed) }

  trimmed = unicode.trim(typed)
  if trimmed.char_count() > longest_phrase {
    fail calls.invalid("Search for up to {longest_phrase} characters.")
  }

  Phrase { folded: unicode.fold_simple(trimmed) }
}

pub fn Phrase.is_in(self, text: Str) -> Bool {
  unicode.fold_simple(unicode.trim(text)).contains(@folded)
}

// Part of a line, as it was typed. Each end that was cut has "…".
pub data Passage { before: Text, matched: Text, after: Text }

// The passage around the first match that's all on one line.
pub fn Phrase.passage_in(self, text: Str) -> Passage? {
  for line in text.lines() {
    folded_line = unicode.fold_simple(line)
    at = folded_line.find_bytes(@folded) else continue

    // Folding can change how many bytes a character takes, but not how many characters there are.
    (before, rest) = split_after(line, folded_line[..at].char_count())
    (matched, after) = split_after(rest, @folded.char_count())
    return Passage { before: end_of(before), matched, after: start_of(after) }
  }

  none
}

fn end_of(text: Str) -> Text {
  (cut, kept) = split_after(text, text.char_count() - characters_each_side)
  if cut.is_empty() { kept } else { "…{kept}" }
}

fn start_of(text: Str) -> Text {
  (kept, cut) = split_after(text, characters_each_side)
  if cut.is_empty() { kept } else { "{kept}…" }
}

fn split_after(text: Str, characters: Int) -> (Str, Str) {
  first = text.first_chars(characters)
  (first, text[first.size..])
}
