//! Reads the elements of tidy HTML. It decodes no entities and implies no tags, so a real recorder
//! would use a real parser, or the browser's own tree.
use stet_selectors::{Attribute, Element, ElementId};

const VOID_TAGS: [&str; 7] = ["br", "col", "hr", "img", "input", "link", "meta"];

/// Returns the elements in document order. An element's id is its index.
pub fn parse(html: &str) -> Result<Vec<Element>, String> {
    let mut elements: Vec<Element> = Vec::new();
    // The document and each open element, with how many children it has had so far.
    let mut open: Vec<(Option<ElementId>, i64)> = vec![(None, 0)];
    let mut rest = html;
    while let Some((_, markup)) = rest.split_once('<') {
        let (parent, children) = open.last_mut().expect("the document stays open");
        if markup.starts_with('!') {
            let end = if markup.starts_with("!--") { "-->" } else { ">" };
            rest = markup.split_once(end).ok_or("a comment isn't closed")?.1;
        } else if let Some(closing) = markup.strip_prefix('/') {
            let tag;
            (tag, rest) = closing.split_once('>').ok_or("a tag isn't closed")?;
            if parent.is_none_or(|id| elements[id.0 as usize].tag != tag) {
                return Err(format!("unexpected </{tag}>"));
            }
            open.pop();
        } else {
            rest = markup;
            let tag = take_name(&mut rest)?;
            let attributes = take_attributes(&mut rest)?;
            let is_void = VOID_TAGS.contains(&tag.as_str());
            let id = ElementId(elements.len() as u64);
            *children += 1;
            elements.push(Element { tag, attributes, parent: *parent, position: *children });
            if !is_void {
                open.push((Some(id), 0));
            }
        }
    }
    Ok(elements)
}

fn take_name(rest: &mut &str) -> Result<String, String> {
    let end = rest.find(|c: char| c.is_ascii_whitespace() || "=>".contains(c));
    let name;
    (name, *rest) = rest.split_at(end.filter(|&end| end > 0).ok_or("a tag is malformed")?);
    Ok(name.to_string())
}

fn take_attributes(rest: &mut &str) -> Result<Vec<Attribute>, String> {
    let mut attributes = Vec::new();
    loop {
        *rest = rest.trim_start();
        if let Some(after) = rest.strip_prefix('>') {
            *rest = after;
            return Ok(attributes);
        }
        let name = take_name(rest)?;
        let mut value = "";
        if let Some(quoted) = rest.strip_prefix("=\"") {
            (value, *rest) = quoted.split_once('"').ok_or("a value isn't closed")?;
        }
        attributes.push(Attribute { name, value: value.to_string() });
    }
}
