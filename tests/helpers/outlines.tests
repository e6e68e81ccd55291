// Pieces of pages that have texts, as `FakePages.new` reads them.

pub fn links(second: Str) -> Text { "div\n a | Home\n a | {second} <-" }

pub fn row(name: Str, role: Str) -> Text {
  "\n tr\n  td | {name}\n  td | {role}\n  td\n   button .del | Delete"
}

pub fn section(heading: Str, mark: Str, padding: Size) -> Text {
  "\n section\n  h2 | {heading}\n  button | Buy {mark}" + "\n  i".repeat(padding)
}
