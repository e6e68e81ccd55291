// Reads a selector from CSS text, as a browser would. It follows CSS Syntax Level 3, and shares
// nothing with the writer. It fails on whatever is invalid, or has no clue to stand for it.

import ./selector { Attribute, Clue, Path, Selector, Step }

pub data Unreadable { at: Int }

type Reader { chars: List<Char>, at: Int = 0 }

const replacement = '\u{fffd}'

pub fn read_css(text: Str) -> Selector {
  cleaned = text.replace("\r\n", "\n").chars.map(char => match char {
    '\r' | '\u{c}' => '\n'
    '\u{0}' => replacement
    else => char
  })

  var reader = Reader { chars: cleaned }
  var paths: List<Path> = [reader.path()]
  while reader.accept(",") { paths.push(reader.path()) }
  Selector { paths }
}

fn Reader.path(edit self) -> Path {
  _ = @skip_spaces()
  var steps: List<Step> = [Step { clues: @step() }]
  loop {
    has_space = @skip_spaces()
    if @peek() is none | some(',') { return Path { steps } }

    is_child = @accept(">")
    if not is_child and not has_space { fail Unreadable { at: @at } }
    _ = @skip_spaces()
    steps.push(Step { clues: @step(), is_child })
  }
}

// `*` isn't read, since the library never returns it.
fn Reader.step(edit self) -> List<Clue> {
  var clues = List<Clue>()
  if @starts_identifier() { clues.push(:tag(@identifier())) }
  while @clue() is some(clue) { clues.push(clue) }
  if clues.is_empty() { fail Unreadable { at: @at } }
  clues
}

fn Reader.clue(edit self) -> Clue? {
  if @accept(".") { return :class(@identifier()) }
  if @accept("#") {
    return :attribute(Attribute { name: "id", value: @identifier() })
  }

  if @accept(":root") { return :root }
  if @accept(":text-is(") { return :own_text(@string_before(")")) }
  if @accept(":has(:text-is(") { return :contained_text(@string_before("))")) }

  if @accept(":nth-child(") {
    var position = 0
    while @peek()?.to_digit(10) is some(digit) {
      position = position * 10 + Int(digit)
      @at += 1
    }

    @demand(")")
    return :position(position)
  }

  if not @accept("[") { return none }
  name = @identifier()
  if @accept("]") { return :has_attribute(name) }

  @demand("=")
  :attribute(Attribute { name, value: @string_before("]") })
}

fn Reader.string_before(edit self, end: Str) -> Text {
  value = @string()
  @demand(end)
  value
}

fn Reader.starts_identifier(self) -> Bool {
  if @peek() != '-' { return is_name_start(@peek()) or @is_escape(0) }
  @peek(1) == '-' or is_name_start(@peek(1)) or @is_escape(1)
}

fn is_name_start(char: Char?) -> Bool {
  char is some(known) and (known is 'a'..='z' | 'A'..='Z' | '_' or Int(known) >= 0x80)
}

fn Reader.is_escape(self, ahead: Int) -> Bool { @peek(ahead) == '\\' and @peek(ahead + 1) != '\n' }

fn Reader.identifier(edit self) -> Text {
  if not @starts_identifier() { fail Unreadable { at: @at } }

  var name = ""
  while @is_escape(0) or is_name_start(@peek()) or @peek() is some('0'..='9' | '-') {
    char = @next()
    name.push_char(if char == '\\' { @escaped() } else { char })
  }

  name
}

fn Reader.string(edit self) -> Text {
  @demand(`"`)
  var value = ""
  while not @accept(`"`) {
    match @next() {
      '\n' => fail Unreadable { at: @at }
      '\\' => if not @accept("\n") { value.push_char(@escaped()) }
      char => value.push_char(char)
    }
  }

  value
}

// Reads what follows a backslash.
fn Reader.escaped(edit self) -> Char {
  var code = 0, digits = 0
  while digits < 6 and @peek()?.to_digit(16) is some(digit) {
    code = code * 16 + Int(digit)
    digits += 1
    @at += 1
  }

  if digits == 0 { return @next() }
  _ = @accept_space()
  if code == 0 { replacement } else { Char.of(u32(code)) else replacement }
}

fn Reader.peek(self, ahead: Int = 0) -> Char? { @chars.get(@at + ahead) }

fn Reader.next(edit self) -> Char {
  char = @peek() else fail Unreadable { at: @at }
  @at += 1
  char
}

fn Reader.accept(edit self, word: Str) -> Bool {
  wanted = word.char_list()
  if @chars[@at..].first_items(wanted.size) != wanted { return false }
  @at += wanted.size
  true
}

fn Reader.demand(edit self, word: Str) {
  if not @accept(word) { fail Unreadable { at: @at } }
}

fn Reader.accept_space(edit self) -> Bool { @accept(" ") or @accept("\t") or @accept("\n") }

fn Reader.skip_spaces(edit self) -> Bool {
  start = @at
  while @accept_space() {}
  @at > start
}

fn clues_in(text: Str) -> List<Clue> { copy read_css(text).paths[0].steps[0].clues }

test "the reader takes escapes as the standard does" {
  expect clues_in(each(`.a\:1`, `.a\3a 1`, `.a\00003A1`)) == [:class("a:1")]
  expect clues_in(`.a\3a1`) == [:class("a\u{3a1}")]
  expect clues_in(each(`.\0`, `.\d800`, ".\u{0}")) == [:class("\u{fffd}")]
  expect clues_in("a.b") == [:tag("a"), :class("b")]
}

test "the reader refuses what isn't escaped" {
  expect read_css(
    each(".md:flex", ".2fa", "#-1", ".-", ".w-1/2", "[@click]", "[a=\"\n\"]", `[a="\"]`, "a >", "")
  ) fails Unreadable { .. }
}

// The order of a step's clues means nothing.
pub fn is_same_selector(a: Selector, b: Selector) -> Bool { unordered(a) == unordered(b) }

fn unordered(selector: Selector) -> List<List<(Bool, Set<Clue>)>> {
  selector.paths.map(path => path.steps.map(step => (step.is_child, Set.of(step.clues))))
}
