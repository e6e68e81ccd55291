//! Selectors that use text.
use recorder::Recorder;
use stet_selectors::*;

fn matched(html: &str, clue: Clue) -> Vec<u64> {
    let mut recorder = Recorder::default();
    recorder.record(html).unwrap();
    let path = Path { steps: vec![Step { clues: vec![clue], is_child: false }] };
    let ids = recorder.matches(SnapshotId(0), Selector { paths: vec![path] }).unwrap();
    ids.iter().map(|id| id.0).collect()
}

#[test]
fn the_recorder_matches_both_clues() {
    let page = "<ul><li><b>Bob</b></li><li>Bob</li><li><b>bob</b><b>Bobby</b></li></ul>";
    assert_eq!(matched(page, Clue::OwnText("Bob".into())), [2, 3]);
    assert_eq!(matched(page, Clue::ContainedText("Bob".into())), [0, 1]);
}

#[test]
fn an_unknown_entity_matches_what_it_may_stand_for() {
    let page = "<p><a>Caf&eacute;</a><a>Café</a><a>Cafe</a></p>";
    assert_eq!(matched(page, Clue::OwnText("Café".into())), [1, 2]);
    assert_eq!(matched(page, Clue::OwnText("Cafe".into())), [3]);
}
