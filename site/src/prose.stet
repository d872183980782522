// Reads the little formatting that a post may have: "# " begins a heading, "- " begins an item in a
// list, and a web address becomes a link. Any other line is a paragraph.

pub type Block = heading(Text) | bullets(List<Text>) | paragraph(Text)

pub fn blocks(text: Str) -> List<Block> {
  var found = List<Block>()
  for untrimmed in text.lines() {
    line = untrimmed.trim()
    if line.strip_prefix("# ") is some(heading) {
      found.push(:heading(heading))
    } else if line.strip_prefix("- ") is some(item) {
      if found.last() is not some(:bullets(_)) { found.push(:bullets([])) }
      if edit found[found.size - 1] is :bullets(items) { items.push(item) }
    } else if not line.is_empty() {
      found.push(:paragraph(line))
    }
  }

  found
}

pub type Span = words(Text) | address(Text)

// Cuts a line at each web address.
pub fn spans(line: Str) -> List<Span> {
  var found = List<Span>(), rest = line
  while address_start(rest) is some(start) {
    address = leading_address(rest[start..])
    found.push(:words(rest[..start]))
    found.push(:address(address))
    rest = rest[start + address.size..]
  }

  found.push(:words(rest))
  found
}

const never_in_address = "<>\"“”‘’«»—…。、，"
const closing_marks = ascii_set(".,;:!?'")

// A bracket that the address didn't open belongs to the sentence, as does punctuation at its end.
fn leading_address(text: Str) -> Str {
  var size = 0, open_brackets = 0
  for char in text.chars {
    if char is '(' | '[' { open_brackets += 1 }
    if char is ')' | ']' { open_brackets -= 1 }
    if open_brackets < 0 or char.is_space() or never_in_address.chars.has(char) { break }
    size += char.utf8_size()
  }

  text[..size].trim_end_chars(closing_marks)
}

fn address_start(text: Str) -> Size? {
  ["https://", "http://"].filter_map(scheme => text.find_bytes(scheme)).min()
}

const words_a_minute = 200

pub fn minutes_to_read(text: Str) -> Int {
  max(1, text.words().list().size.ceil_div(words_a_minute))
}
