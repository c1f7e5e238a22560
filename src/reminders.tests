test "a line lists each term with its section" {
  pointers = [Pointer { term: "ship", title: "Ships" }, Pointer { term: "storm", title: "a\tb" }]
  expect line_for(pointers)
    == "> Explained later: ship (see Ships); storm (see a\u{fffd}b). <!-- reminder -->"
}

test "whatever it lists, it's one line that's known as a reminder" (pointers: List<Pointer>) {
  line = line_for(pointers)
  expect is_reminder(line) and not line.has('\n') and not line.has('\r')
}
