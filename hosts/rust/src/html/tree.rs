//! Builds a page's elements from its tags and texts.
use super::syntax::StartTag;
use super::{is_in, names};
use stet_selectors::{Element, ElementId};

const VOID_TAGS: &str = "area base br col embed hr img input link meta source track wbr";

/// What's inside these is text, or isn't part of the page.
const OPAQUE_TAGS: &str = "iframe noscript script style template textarea title";

/// The document, or an element whose end hasn't been read.
#[derive(Default)]
struct Open {
    id: Option<ElementId>,
    tag: String,
    children: i64,
    /// Whether its children are SVG or MathML, where case matters and `/>` ends an element.
    holds_foreign: bool,
    is_opaque: bool,
}

pub struct Tree {
    elements: Vec<Element>,
    /// The document comes first, and the innermost element last.
    open: Vec<Open>,
}

impl Tree {
    pub fn new() -> Tree {
        Tree { elements: Vec::new(), open: vec![Open::default()] }
    }

    pub fn start(&mut self, start: StartTag) -> Result<(), String> {
        let StartTag { mut tag, mut attributes, has_slash } = start;
        let parent = self.open.last_mut().expect("the document stays open");
        let is_foreign = parent.holds_foreign || is_in("svg math", &tag);
        if is_foreign {
            names::adjust_foreign(&mut attributes);
        } else {
            names::adjust_html(&mut tag, &mut attributes);
        }
        if parent.tag == "table" && is_in("col td th tr", &tag) {
            return Err(format!("a browser would add an element between <table> and <{tag}>"));
        }

        parent.children += 1;
        let (parent, position) = (parent.id, parent.children);
        let has_ended = if is_foreign { has_slash } else { is_in(VOID_TAGS, &tag) };
        if !has_ended {
            self.open.push(Open {
                id: Some(ElementId(self.elements.len() as u64)),
                tag: tag.clone(),
                children: 0,
                holds_foreign: is_foreign && tag != "foreignObject",
                is_opaque: !is_foreign && is_in(OPAQUE_TAGS, &tag),
            });
        }
        self.elements.push(Element { tag, attributes, parent, position, text: String::new() });
        Ok(())
    }

    /// The tag of the innermost element, if what's inside it isn't markup.
    pub fn opaque_tag(&self) -> Option<&str> {
        let open = self.innermost();
        open.is_opaque.then_some(&open.tag)
    }

    pub fn add_text(&mut self, text: &str) {
        if let Some(id) = self.innermost().id {
            self.elements[id.0 as usize].text += text;
        }
    }

    pub fn end(&mut self, tag: &str) -> Result<(), String> {
        let open = self.innermost();
        if open.id.is_none() || !open.tag.eq_ignore_ascii_case(tag) {
            return Err(format!("unexpected </{tag}>"));
        }
        self.open.pop();
        Ok(())
    }

    pub fn finish(mut self) -> Result<Vec<Element>, String> {
        if let [_document, .., last] = &self.open[..] {
            return Err(format!("<{}> isn't closed", last.tag));
        }
        for element in &mut self.elements {
            element.text = element.text.split_ascii_whitespace().collect::<Vec<_>>().join(" ");
        }
        Ok(self.elements)
    }

    fn innermost(&self) -> &Open {
        self.open.last().expect("the document stays open")
    }
}
