//! Selectors that use text.
mod common;

use common::{recorder, with_text};
use stet_selectors::*;

fn matched(html: &str, clue: Clue) -> Vec<u64> {
    let path = Path { steps: vec![Step { clues: vec![clue], is_child: false }] };
    let ids = recorder(&[html]).matches(SnapshotId(0), Selector { paths: vec![path] }).unwrap();
    ids.iter().map(|id| id.0).collect()
}

fn best(html: &str) -> Choice {
    recorder(&[html]).find(&with_text()).unwrap().best
}

#[test]
fn the_recorder_matches_both_clues() {
    let page = "<ul><li><b>Bob</b></li><li>Bob</li><li><b>bob</b><b>Bobby</b></li></ul>";
    assert_eq!(matched(page, Clue::OwnText("Bob".into())), [2, 3]);
    assert_eq!(matched(page, Clue::ContainedText("Bob".into())), [0, 1]);
}

#[test]
fn an_unknown_entity_matches_what_it_may_stand_for() {
    let page = "<p><a>Caf&eacute;</a><a>Café</a><a>Cafe</a></p>";
    assert_eq!(matched(page, Clue::OwnText("Café".into())), [1, 2]);
    assert_eq!(matched(page, Clue::OwnText("Cafe".into())), [3]);
}

#[test]
fn a_label_is_the_same_however_it_is_spaced() {
    let choice =
        best("<div><button>Cancel</button><button data-chosen>\n  Save \n  draft\n</button></div>");
    assert_eq!((choice.css.as_str(), choice.uses_text), (r#":text-is("Save draft")"#, true));
    assert_eq!(choice.selector.paths[0].steps[0].clues, [Clue::OwnText("Save draft".into())]);
}

#[test]
fn what_was_typed_is_no_clue() {
    let form = "<form><textarea>hello</textarea><textarea data-chosen>my secret</textarea></form>";
    assert_eq!(best(form).css, "textarea:nth-child(2)");

    let chat = "<ul><li><div contenteditable><p>hello</p></div><button>Send</button></li>
        <li><div contenteditable><p>my secret</p></div><button data-chosen>Send</button></li></ul>";
    assert_eq!(best(chat).css, "li:nth-child(2) button");
}

#[test]
fn a_text_with_an_unknown_entity_is_no_clue() {
    assert_eq!(best("<p><a>Tea</a><a data-chosen>Caf&eacute;</a></p>").css, "a:nth-child(2)");
}
