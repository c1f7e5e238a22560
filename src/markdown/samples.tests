// Markup for the reader's tests to build rulebooks from, and short ways to see what it made of one.
import ../markdown { parse }
import ./reader { Unclosed }

pub fn titles(source: Str) -> List<Text> {
  parse(source).sections.map(section => section.title else "(opening)")
}

pub fn pins(source: Str) -> List<Bool> { parse(source).sections.map(section => section.is_pinned) }

// What this text adds to the section that it's in.
pub fn body(text: Str) -> Text { parse("# a\n{text}").sections[0].body }

pub fn refused_line(source: Str) -> Int? {
  _ = parse(source) catch Unclosed(unclosed) { return unclosed.line_number() }

  none
}

pub const anchor = "<a id='x'></a>"

// A generated run of these is markup of any kind, good or bad.
pub table Piece | text: Str {
  hash          | "#"
  space         | " "
  line_end      | "\n"
  tab           | "\t"
  item          | "- "
  new_quote     | "\n> "
  equals        | "\n="
  dashes        | "\n----"
  number        | "2. "
  bar           | "|"
  star          | "*"
  pinned        | "pinned"
  word          | "é"
  backtick      | "`"
  fence         | "```"
  opener        | "<!--"
  closer        | "-->"
  angle         | ">"
  bang          | "!"
  square        | "["
  address       | "]("
  round         | ")"
  quote         | "\""
  backslash     | "\\"
  pre           | "\n<pre>"
  pre_end       | "</pre>"
}

// Each of these may follow a heading, and only those that say so pin its section.
pub table Filler | text: Str                                  | is_pin: Bool {
  prose          | "words"                                    | false
  pin            | "<!-- pinned -->"                          | true
  wrapped_pin    | "words <!--\nPinned\n--> words"            | true
  second_comment | "<!-- a --><!-- pinned -->"                | true
  indented_pin   | "    <!-- pinned -->"                      | true
  quoted_pin     | "``<!-- pinned -->``"                      | false
  pin_in_address | "[a](<!-- pinned -->)"                     | false
  hidden_heading | "<!--\n# a\n-->"                           | false
  fenced         | "```\n# a <!-- pinned -->\n```"            | false
  fenced_item    | "- ~~~\n  # a <!-- pinned -->\n  ~~~"      | false
  fence_in_fence | "````\n```\n    ````\n# a\n````"           | false
  diagram        | "<pre>\n# a <!-- pinned -->\n\nb\n===\n```\n</pre>" | false
  pre_in_item    | "- a\n   <Pre id='b'><!--\n# a</PRE>\n---" | false
  pin_after_pre  | "`\n<pre></pre><!-- pinned -->`"           | true
  not_headings   | "#a\n####### a\n    # a\n\n==="            | false
}

// None of these leaves a comment or a code block open, but many depend on the lines around them.
pub table Neighbor | text: Str {
  heading          | "# a"
  prose            | "b"
  blank            | ""
  equals           | "==="
  dashes           | "---"
  pin              | "<!-- pinned -->"
  wrapped_pin      | "<!-- pinned\n\nc -->"
  ending_in_text   | "d <!--\n\n--> e"
  link_start       | "[f"
  link_end         | "g](<!-- pinned -->)"
  backtick         | "`"
  item             | "- h"
  quote            | "> i"
  indented         | "    [j](x)"
  fenced           | "```\nk\n```"
  pre              | "<pre>\n# k\n</pre>"
  anchor_line      | "<a id='l'></a>"
}

pub table CommentText | text: Str                      | is_pin: Bool {
  plain               | "<!-- pinned -->"              | true
  tight               | "<!--PINNED-->"                | true
  remark              | "<!-- Pinned: keep first -->"  | true
  more_words          | "<!-- pinned by Ann -->"       | true
  long_dash           | "<!-- pinned—for now -->"      | true
  dashes              | "<!---pinned--->"              | true
  spaced              | "<!-- -- pinned -- -->"        | true
  wrapped             | "<!--\npinned,\n\nfor now -->" | true
  denied              | "<!-- not pinned -->"          | false
  prefixed            | "<!-- unpinned -->"            | false
  longer_word         | "<!-- pinnedé -->"             | false
  empty               | "<!---->"                      | false
}
