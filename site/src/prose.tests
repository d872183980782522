expect blocks("# Pay\nIt's monthly.\n\n- Bank\n- Tax\nThat's all.") == [
  :heading("Pay"),
  :paragraph("It's monthly."),
  :bullets(["Bank", "Tax"]),
  :paragraph("That's all."),
]

expect blocks(" \n").is_empty()

expect spans("See (https://a.example/b). Or http://c.example") == [
  :words("See ("), :address("https://a.example/b"), :words("). Or "), :address("http://c.example"),
  :words(""),
]

expect spans("“https://a.example/b”").has(:address("https://a.example/b"))
expect spans("https://a.example/Leave_(UK)").has(:address("https://a.example/Leave_(UK)"))

expect spans("javascript:alert(1)") == [:words("javascript:alert(1)")]

test "a link is just the address, however a sentence sets it off" {
  path: Str =
    each("", "/b/", "/b?c=1&d[]=2#e", "/Leave_(UK)", "/b?c[]", "/München", "/o'neil", "/a,b.pdf")
  (before, after): (Str, Str) = each(
    ("", ""),
    ("(", ")"),
    ("[", "]"),
    ("<", ">"),
    ("\"", "\""),
    ("'", "'"),
    ("“", "”"),
    ("‘", "’"),
    ("«", "»"),
    ("(see ", ".)"),
  )
  ending: Str = each("", ".", "?!", ", and", "\tand", "\u{a0}and", "—and", "…", "。次")
  address: Text = "https://a.example{path}"
  expect spans("{before}{address}{after}{ending}")
    == [:words(before), :address(address), :words("{after}{ending}")]
}

test "finding the links loses none of the line" (before: Text, after: Text) {
  line = "{before}https://{after}"
  pieces = spans(line).map(span => match span {
    :words(text) | :address(text) => copy text
  })

  expect pieces.join("") == line
}

expect minutes_to_read("") == 1
expect minutes_to_read("word ".repeat(400)) == 2
expect minutes_to_read("word ".repeat(401)) == 3
