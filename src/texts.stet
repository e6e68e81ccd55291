// Which of a page's texts may be clues.

import ./pages { Element }

// Nobody could read a selector with a longer text.
pub const max_text_bytes = 200

// A text that a selector can hold. CSS has no way to write a NUL.
pub type Quotable = Text where 0 < it.size <= max_text_bytes and not it.has(0)

const private_tags: List<Text> = ["textarea", "script", "style"]

// Whether its text, and that of everything inside it, may be code or what someone typed.
pub fn is_private(element: Element) -> Bool {
  private_tags.any(tag => element.tag.equals_no_case_ascii(tag))
    or element.attributes.any(attribute => attribute.name.equals_no_case_ascii("contenteditable"))
}
