//! Reads tags and entities. Each `take_` function moves `rest` past what it has read.
use super::UNKNOWN;
use stet_selectors::Attribute;

pub struct StartTag {
    pub tag: String,
    pub attributes: Vec<Attribute>,
    /// Whether it ends in `/>`.
    pub has_slash: bool,
}

pub enum Markup<'a> {
    /// A comment or a doctype.
    Comment,
    Start(StartTag),
    End(&'a str),
}

/// Reads what follows a `<`.
pub fn take_markup<'a>(rest: &mut &'a str) -> Result<Markup<'a>, String> {
    if rest.starts_with('!') {
        let end = if rest.starts_with("!--") { "-->" } else { ">" };
        *rest = rest.split_once(end).ok_or("a comment isn't closed")?.1;
        Ok(Markup::Comment)
    } else if let Some(closing) = rest.strip_prefix('/') {
        let tag;
        (tag, *rest) = closing.split_once('>').ok_or("a tag isn't closed")?;
        Ok(Markup::End(tag))
    } else {
        let tag = take_name(rest)?;
        let (attributes, has_slash) = take_attributes(rest)?;
        Ok(Markup::Start(StartTag { tag, attributes, has_slash }))
    }
}

/// Reads up to the end tag of an element that has no markup inside.
pub fn take_opaque_text(tag: &str, rest: &mut &str) -> Result<String, String> {
    let end = format!("</{tag}>");
    let at =
        rest.as_bytes().windows(end.len()).position(|w| w.eq_ignore_ascii_case(end.as_bytes()));
    let inside;
    (inside, *rest) = rest.split_at(at.ok_or(format!("<{tag}> isn't closed"))?);
    match tag {
        "script" | "style" => Ok(inside.to_string()),
        "textarea" | "title" => decode(inside, Some(UNKNOWN)),
        _ => Ok(String::new()),
    }
}

fn take_name(rest: &mut &str) -> Result<String, String> {
    let end = rest.find(|c: char| c.is_ascii_whitespace() || "=/>".contains(c));
    let name;
    (name, *rest) = rest.split_at(end.filter(|&end| end > 0).ok_or("a tag is malformed")?);
    Ok(name.to_string())
}

/// Reads to the end of a tag, and also returns whether that end was `/>`.
fn take_attributes(rest: &mut &str) -> Result<(Vec<Attribute>, bool), String> {
    let mut attributes = Vec::new();
    loop {
        *rest = rest.trim_start();
        let has_slash = rest.starts_with('/');
        if let Some(after) = rest.strip_prefix(if has_slash { "/>" } else { ">" }) {
            *rest = after;
            return Ok((attributes, has_slash));
        }
        let name = take_name(rest)?;
        let mut value = "";
        if let Some(quoted) = rest.strip_prefix("=\"") {
            (value, *rest) = quoted.split_once('"').ok_or("a value isn't closed")?;
        }
        attributes.push(Attribute { name, value: decode(value, None)? });
    }
}

/// Decodes the entities in a value. An `&` that doesn't start one stands for itself. An unknown
/// entity becomes `fallback`, and is refused if there's none.
pub fn decode(mut value: &str, fallback: Option<char>) -> Result<String, String> {
    let mut decoded = String::new();
    while let Some((before, after)) = value.split_once('&') {
        decoded += before;
        let end = after.trim_start_matches(|c: char| c.is_ascii_alphanumeric() || c == '#');
        let name = &after[..after.len() - end.len()];
        let character;
        (character, value) = match end.strip_prefix(';') {
            Some(rest) => {
                (entity(name).or(fallback).ok_or(format!("unknown entity &{name};"))?, rest)
            }
            None => ('&', after),
        };
        decoded.push(character);
    }
    Ok(decoded + value)
}

fn entity(name: &str) -> Option<char> {
    match name {
        "amp" => Some('&'),
        "lt" => Some('<'),
        "gt" => Some('>'),
        "quot" => Some('"'),
        "apos" => Some('\''),
        "nbsp" => Some('\u{a0}'),
        _ => {
            let number = name.strip_prefix('#')?;
            let (digits, radix) =
                number.strip_prefix(['x', 'X']).map_or((number, 10), |hex| (hex, 16));
            char::from_u32(u32::from_str_radix(digits, radix).ok()?)
        }
    }
}
