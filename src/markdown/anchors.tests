test "an anchor has a name or an id, in either kind of quotes" {
  (key, quote) = (each("name", "id"), each("\"", "'"))
  name = each("7", "old-7", " ", "é", "a=b/*&")
  expect is_anchor_line("<a {key}={quote}{name}{quote}></a>{each("", " \t ")}")
}

test "a name isn't empty, and has no quote or angle bracket" {
  quote = each("\"", "'")
  name = each("", "a'b", "a\"b", "<a", "a>")
  expect not is_anchor_line("<a id={quote}{name}{quote}></a>")
}

test "an anchor is alone on its line, and isn't indented" {
  anchor = "<a id='r7'></a>"
  expect not is_anchor_line("{each(" ", "\t", "> ", "- ", "a", anchor)}{anchor}")
  expect not is_anchor_line("{anchor}{each(".", "<!-- a -->", "\u{a0}", "\u{c}")}")
}

test "no other spelling is an anchor" {
  line = each(
    `<a href="#r7"></a>`,
    `<A ID="r7"></A>`,
    `<a  id="r7"></a>`,
    `<a id= "r7"></a>`,
    `<a id="r7" ></a>`,
    `<a id="r7"> </a>`,
    `<a id="r7" name="r7"></a>`,
    `<a id="r7'></a>`,
    `<a id="></a>`,
    `<a id=r7r></a>`,
    `<a id="r7"/>`,
    `<a id="r7">`,
  )
  expect not is_anchor_line(line)
}
