import ./value_helpers { marked }

fn passage(typed: Str, text: Str) -> Text? { marked(Phrase(typed).passage_in(text)) }

test "a passage is the line with the first match, as it was typed" {
  expect passage(" WI-FI\u{a0}", "Hi\r\n - The Wi-Fi, or wi-fi \r\nWI-FI")
    == " - The [Wi-Fi], or wi-fi "
  expect passage("ΟΔΟΣ", "οδος") == "[οδος]"
  expect passage("aab", "aaab") == "a[aab]"
}

test "every other character stands for itself, and a match stays on one line" {
  text = "Lunch is at noon.\nThe Wi-Fi (5 GHz) in the café"
  expect passage("(5 g", text) == "The Wi-Fi [(5 G]Hz) in the café"
  for typed in ["w.-fi", "wi*", "cafe", "is  at", "noon. The", "noon.The", "noon.\nThe"] {
    expect passage(typed, text) is none
  }
}

test "a passage is cut only where there are over 40 characters" {
  forty = "🌱".repeat(40)
  expect passage("x", "{forty}X{forty}") == "{forty}[X]{forty}"
  expect passage("x", "a{forty}X{forty}") == "…{forty}[X]{forty}"
  expect passage("x", "{forty}X{forty}z") == "{forty}[X]{forty}…"
}

test "a phrase has up to 100 characters, not counting the spaces around it" {
  longest = "🌱".repeat(100)
  expect Phrase("  {longest} ").is_in(longest)
  expect Phrase("{longest}a") fails e and e.message == "Search for up to 100 characters."
}

// Some of these capitals take more bytes than their small letters, and some take fewer.
table Letter      | typed: Str | small: Str {
  k               | "k"        | "k"
  capital_k       | "K"        | "k"
  kelvin          | "\u{212a}" | "k"
  stroked         | "ⱥ"        | "ⱥ"
  capital_stroked | "Ⱥ"        | "ⱥ"
  seedling        | "🌱"       | "🌱"
  line_break      | "\n"       | "\n"
}

fn written(letters: [Letter]) -> Text { letters.map(letter => letter.typed).join("") }

// Tries each place in turn, and then steps outward from the match a letter at a time.
fn passage_by_hand(wanted: [Letter], text: [Letter]) -> Text? {
  for start in 0..=text.size - wanted.size {
    end = start + wanted.size
    if text[start..end].map(it => it.small) != wanted.map(it => it.small) { continue }
    if text[start..end].has(:line_break) { continue }

    var from = start, to = end
    while from > 0 and text[from - 1] != :line_break and start - from < 40 { from -= 1 }
    while to < text.size and text[to] != :line_break and to - end < 40 { to += 1 }
    opening = if from > 0 and text[from - 1] != :line_break { "…" } else { "" }
    closing = if to < text.size and text[to] != :line_break { "…" } else { "" }
    return "{opening}{written(text[from..start])}[{written(text[start..end])}]"
      + "{written(text[end..to])}{closing}"
  }

  none
}

type RunLength = Int where 1 <= it <= 45

test "a passage is the one that's found by hand" (
  wanted: [Letter; 3],
  runs: List<(Letter, RunLength)>,
) {
  var text = List<Letter>()
  for (letter, length) in runs { text.grow_by(length, letter) }

  // A line break at either end of a phrase would be trimmed.
  for size in 1..=3 {
    if wanted[0] == :line_break or wanted[size - 1] == :line_break { continue }
    expect passage(written(wanted[..size]), written(text)) == passage_by_hand(wanted[..size], text)
  }
}
