//! A small test recorder, which keeps page snapshots and answers the library's questions.
mod html;

use stet_selectors::stet::{BoxError, Error};
use stet_selectors::{Clue, Element, ElementId, Found, Options, Pages, Problem};
use stet_selectors::{Selector, SnapshotId, Step, Target};

/// The attribute that marks a chosen element in a snapshot.
const CHOSEN: &str = "data-chosen";

/// An element's id is its index in both lists.
struct Snapshot {
    elements: Vec<Element>,
    children: Vec<Vec<ElementId>>,
}

#[derive(Default)]
pub struct Recorder {
    snapshots: Vec<Snapshot>,
    pub targets: Vec<Target>,
}

impl Recorder {
    /// Adds a snapshot, in which the chosen elements have the attribute `data-chosen`.
    pub fn record(&mut self, html: &str) -> Result<(), String> {
        let mut page = html::parse(html)?;
        let mut elements = Vec::new();
        let mut children = vec![Vec::new(); page.len()];
        for (id, element) in (0..).zip(&mut page) {
            if let Some(parent) = element.parent {
                children[parent.0 as usize].push(ElementId(id));
            }
            if element.attributes.iter().any(|attribute| attribute.name == CHOSEN) {
                element.attributes.retain(|attribute| attribute.name != CHOSEN);
                elements.push(ElementId(id));
            }
        }
        self.targets.push(Target { snapshot: SnapshotId(self.snapshots.len() as u64), elements });
        self.snapshots.push(Snapshot { elements: page, children });
        Ok(())
    }

    pub fn find(&self, options: &Options) -> Result<Found, Error<Problem>> {
        stet_selectors::find(&self.targets, options, self)
    }

    fn snapshot(&self, snapshot: SnapshotId) -> Result<&Snapshot, BoxError> {
        Ok(self.snapshots.get(snapshot.0 as usize).ok_or("no such snapshot")?)
    }
}

impl Pages for Recorder {
    fn element(&self, snapshot: SnapshotId, id: ElementId) -> Result<Option<Element>, BoxError> {
        Ok(self.snapshot(snapshot)?.elements.get(id.0 as usize).cloned())
    }

    fn children(&self, snapshot: SnapshotId, id: ElementId) -> Result<Vec<ElementId>, BoxError> {
        Ok(self.snapshot(snapshot)?.children.get(id.0 as usize).ok_or("no such element")?.clone())
    }

    fn matches(
        &self,
        snapshot: SnapshotId,
        selector: Selector,
    ) -> Result<Vec<ElementId>, BoxError> {
        let page = &self.snapshot(snapshot)?.elements;
        let mut matched = vec![false; page.len()];
        for path in &selector.paths {
            for (is_match, by_path) in matched.iter_mut().zip(match_steps(&path.steps, page)) {
                *is_match |= by_path;
            }
        }
        Ok((0..)
            .zip(matched)
            .filter(|(_, is_match)| *is_match)
            .map(|(id, _)| ElementId(id))
            .collect())
    }
}

/// Says for each element whether the steps end there. It makes one pass for each step, which works
/// because a parent comes before its children.
fn match_steps(steps: &[Step], page: &[Element]) -> Vec<bool> {
    let mut matched = vec![true; page.len()];
    for (at, step) in steps.iter().enumerate() {
        let mut follows = vec![at == 0; page.len()];
        for (id, element) in page.iter().enumerate() {
            if let Some(parent) = element.parent.map(|parent| parent.0 as usize) {
                follows[id] = matched[parent] || (!step.is_child && follows[parent]);
            }
        }
        for (id, element) in page.iter().enumerate() {
            matched[id] = follows[id] && step.clues.iter().all(|clue| has_clue(element, clue));
        }
        for clue in &step.clues {
            if let Clue::ContainedText(text) = clue {
                for (is_match, contains) in matched.iter_mut().zip(containers(text, page)) {
                    *is_match &= contains;
                }
            }
        }
    }
    matched
}

/// Says for each element whether one of its descendants has the text.
fn containers(text: &str, page: &[Element]) -> Vec<bool> {
    let mut contains = vec![false; page.len()];
    for (id, element) in page.iter().enumerate().rev() {
        if let Some(parent) = element.parent {
            contains[parent.0 as usize] |= contains[id] || html::may_say(&element.text, text);
        }
    }
    contains
}

fn has_clue(element: &Element, clue: &Clue) -> bool {
    let value =
        |name: &str| element.attributes.iter().find(|own| own.name == name).map(|own| &own.value);
    match clue {
        Clue::Tag(tag) => element.tag == *tag,
        Clue::Class(class) => {
            value("class").is_some_and(|all| all.split_ascii_whitespace().any(|own| own == class))
        }
        Clue::Attribute(attribute) => value(&attribute.name) == Some(&attribute.value),
        Clue::HasAttribute(name) => value(name).is_some(),
        Clue::Root => element.parent.is_none(),
        Clue::Position(position) => element.position == *position,
        Clue::OwnText(text) => html::may_say(&element.text, text),
        Clue::ContainedText(_) => true, // `match_steps` tests this for the whole page at once.
    }
}

/// Has `cargo test` run the program in README.md.
#[cfg(doctest)]
#[doc = include_str!("../../../README.md")]
struct Readme;
