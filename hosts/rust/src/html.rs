//! Reads the elements of tidy HTML as a browser would. It implies no tags and knows few entities,
//! so a real recorder would use a real parser, or the browser's own tree.
mod names;
mod syntax;
mod tree;

use stet_selectors::Element;
use syntax::{decode, take_markup, take_opaque_text, Markup};
use tree::Tree;

/// Stands in a text for an entity that this reader doesn't know. The library takes no clue from a
/// text with a NUL, so the rest of the page can still be used.
const UNKNOWN: char = '\0';

/// Whether a browser may have `wanted` where `parse` read `text`. An unknown entity can be anything
/// but an ASCII letter or digit.
pub fn may_say(text: &str, wanted: &str) -> bool {
    let may_be = |(own, other): (char, char)| {
        own == other || (own == UNKNOWN && !other.is_ascii_alphanumeric())
    };
    text.chars().zip(wanted.chars()).all(may_be) && text.chars().count() == wanted.chars().count()
}

/// Returns the elements in document order. An element's id is its index.
pub fn parse(html: &str) -> Result<Vec<Element>, String> {
    // HTML does this before it reads any entity, so `&#13;` is still a CR.
    let html = html.replace("\r\n", "\n").replace('\r', "\n");
    let mut rest = html.as_str();
    let mut tree = Tree::new();
    while let Some((text, markup)) = rest.split_once('<') {
        tree.add_text(&decode(text, Some(UNKNOWN))?);
        rest = markup;
        match take_markup(&mut rest)? {
            Markup::Comment => {}
            Markup::Start(start) => tree.start(start)?,
            Markup::End(tag) => tree.end(tag)?,
        }
        if let Some(tag) = tree.opaque_tag() {
            tree.add_text(&take_opaque_text(tag, &mut rest)?);
        }
    }
    tree.finish()
}

fn is_in(names: &str, name: &str) -> bool {
    names.split(' ').any(|own| own.eq_ignore_ascii_case(name))
}
