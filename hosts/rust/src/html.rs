//! Reads the elements of tidy HTML as a browser would. It implies no tags and knows few entities,
//! so a real recorder would use a real parser, or the browser's own tree.
use stet_selectors::{Attribute, Element, ElementId};

const VOID_TAGS: &str = "area base br col embed hr img input link meta source track wbr";

/// What's inside these is text, or isn't part of the page.
const OPAQUE_TAGS: &str = "iframe noscript script style template textarea title";

/// On SVG and MathML, HTML puts these in a namespace, where a selector doesn't match them.
const NAMESPACED: &str = "xlink:actuate xlink:arcrole xlink:href xlink:role xlink:show \
    xlink:title xlink:type xml:lang xml:space xmlns xmlns:xlink";

/// A browser ignores the case of these attributes' values when it matches a selector.
const CASELESS_VALUES: &str = "accept accept-charset align alink axis bgcolor charset checked \
    clear codetype color compact declare defer dir direction disabled enctype face frame hreflang \
    http-equiv lang language link media method multiple nohref noresize noshade nowrap readonly \
    rel rev rules scope scrolling selected shape target text type valign valuetype vlink";

/// Stands in a text for an entity that this reader doesn't know. The library takes no clue from a
/// text with a NUL, so the rest of the page can still be used.
const UNKNOWN: char = '\0';

/// Whether a browser may have `wanted` where `parse` read `text`. An unknown entity can be anything
/// but an ASCII letter or digit.
pub fn may_say(text: &str, wanted: &str) -> bool {
    let may_be = |(own, other): (char, char)| {
        own == other || (own == UNKNOWN && !other.is_ascii_alphanumeric())
    };
    text.chars().zip(wanted.chars()).all(may_be) && text.chars().count() == wanted.chars().count()
}

/// The document, or an element whose end hasn't been read.
#[derive(Default)]
struct Open {
    id: Option<ElementId>,
    tag: String,
    children: i64,
    /// Whether its children are SVG or MathML, where case matters and `/>` ends an element.
    holds_foreign: bool,
}

/// Returns the elements in document order. An element's id is its index.
pub fn parse(html: &str) -> Result<Vec<Element>, String> {
    let mut elements: Vec<Element> = Vec::new();
    let mut open = vec![Open::default()];
    // HTML does this before it reads any entity, so `&#13;` is still a CR.
    let html = html.replace("\r\n", "\n").replace('\r', "\n");
    let mut rest = html.as_str();
    while let Some((piece, markup)) = rest.split_once('<') {
        let parent = open.last_mut().expect("the document stays open");
        if let Some(id) = parent.id {
            elements[id.0 as usize].text += &decode(piece, Some(UNKNOWN))?;
        }
        if markup.starts_with('!') {
            let end = if markup.starts_with("!--") { "-->" } else { ">" };
            rest = markup.split_once(end).ok_or("a comment isn't closed")?.1;
        } else if let Some(closing) = markup.strip_prefix('/') {
            let tag;
            (tag, rest) = closing.split_once('>').ok_or("a tag isn't closed")?;
            if parent.id.is_none() || !parent.tag.eq_ignore_ascii_case(tag) {
                return Err(format!("unexpected </{tag}>"));
            }
            open.pop();
        } else {
            rest = markup;
            let mut tag = take_name(&mut rest)?;
            let (mut attributes, has_slash) = take_attributes(&mut rest)?;
            let is_foreign = parent.holds_foreign || is_in("svg math", &tag);
            if is_foreign {
                attributes.retain(|own| !is_in(NAMESPACED, &own.name));
                // SVG has names with capitals, such as `viewBox`, but none of those has a colon.
                for own in attributes.iter_mut().filter(|own| own.name.contains(':')) {
                    own.name.make_ascii_lowercase();
                }
            } else {
                fold_case(&mut tag, &mut attributes);
            }
            if parent.tag == "table" && is_in("col td th tr", &tag) {
                return Err(format!("a browser would add an element between <table> and <{tag}>"));
            }
            let is_opaque = !is_foreign && is_in(OPAQUE_TAGS, &tag);
            let text = if is_opaque { take_opaque_text(&tag, &mut rest)? } else { String::new() };

            let id = Some(ElementId(elements.len() as u64));
            parent.children += 1;
            let (parent, position) = (parent.id, parent.children);
            let has_ended = if is_foreign { has_slash } else { is_in(VOID_TAGS, &tag) };
            if !has_ended {
                let holds_foreign = is_foreign && tag != "foreignObject";
                open.push(Open { id, tag: tag.clone(), children: 0, holds_foreign });
            }
            elements.push(Element { tag, attributes, parent, position, text });
        }
    }
    for element in &mut elements {
        element.text = element.text.split_ascii_whitespace().collect::<Vec<_>>().join(" ");
    }
    match &open[1..] {
        [] => Ok(elements),
        [.., last] => Err(format!("<{}> isn't closed", last.tag)),
    }
}

fn is_in(names: &str, name: &str) -> bool {
    names.split(' ').any(|own| own.eq_ignore_ascii_case(name))
}

/// Gives one spelling to whatever a browser matches without regard to case.
fn fold_case(tag: &mut str, attributes: &mut [Attribute]) {
    tag.make_ascii_lowercase();
    for attribute in attributes {
        attribute.name.make_ascii_lowercase();
        if is_in(CASELESS_VALUES, &attribute.name) {
            attribute.value.make_ascii_lowercase();
        }
    }
}

/// Reads up to the end tag of one of `OPAQUE_TAGS`.
fn take_opaque_text(tag: &str, rest: &mut &str) -> Result<String, String> {
    let end = format!("</{tag}>");
    let at =
        rest.as_bytes().windows(end.len()).position(|w| w.eq_ignore_ascii_case(end.as_bytes()));
    let inside;
    (inside, *rest) = rest.split_at(at.ok_or(format!("<{tag}> isn't closed"))?);
    match tag {
        "script" | "style" => Ok(inside.to_string()),
        "textarea" | "title" => decode(inside, Some(UNKNOWN)),
        _ => Ok(String::new()),
    }
}

fn take_name(rest: &mut &str) -> Result<String, String> {
    let end = rest.find(|c: char| c.is_ascii_whitespace() || "=/>".contains(c));
    let name;
    (name, *rest) = rest.split_at(end.filter(|&end| end > 0).ok_or("a tag is malformed")?);
    Ok(name.to_string())
}

/// Reads to the end of a tag, and also returns whether that end was `/>`.
fn take_attributes(rest: &mut &str) -> Result<(Vec<Attribute>, bool), String> {
    let mut attributes = Vec::new();
    loop {
        *rest = rest.trim_start();
        let has_slash = rest.starts_with('/');
        if let Some(after) = rest.strip_prefix(if has_slash { "/>" } else { ">" }) {
            *rest = after;
            return Ok((attributes, has_slash));
        }
        let name = take_name(rest)?;
        let mut value = "";
        if let Some(quoted) = rest.strip_prefix("=\"") {
            (value, *rest) = quoted.split_once('"').ok_or("a value isn't closed")?;
        }
        attributes.push(Attribute { name, value: decode(value, None)? });
    }
}

/// Decodes the entities in a value. An `&` that doesn't start one stands for itself. An unknown
/// entity becomes `fallback`, and is refused if there's none.
fn decode(mut value: &str, fallback: Option<char>) -> Result<String, String> {
    let mut decoded = String::new();
    while let Some((before, after)) = value.split_once('&') {
        decoded += before;
        let end = after.trim_start_matches(|c: char| c.is_ascii_alphanumeric() || c == '#');
        let name = &after[..after.len() - end.len()];
        let character;
        (character, value) = match end.strip_prefix(';') {
            Some(rest) => {
                (entity(name).or(fallback).ok_or(format!("unknown entity &{name};"))?, rest)
            }
            None => ('&', after),
        };
        decoded.push(character);
    }
    Ok(decoded + value)
}

fn entity(name: &str) -> Option<char> {
    match name {
        "amp" => Some('&'),
        "lt" => Some('<'),
        "gt" => Some('>'),
        "quot" => Some('"'),
        "apos" => Some('\''),
        "nbsp" => Some('\u{a0}'),
        _ => {
            let number = name.strip_prefix('#')?;
            let (digits, radix) =
                number.strip_prefix(['x', 'X']).map_or((number, 10), |hex| (hex, 16));
            char::from_u32(u32::from_str_radix(digits, radix).ok()?)
        }
    }
}
