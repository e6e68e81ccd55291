//! Grids of look-alike cards with utility classes, on which a search runs out of attempts.
use recorder::Recorder;
use stet_selectors::*;

/// Each word stands for a `div` whose classes are its letters, outermost first.
fn wrap(words: &str, inside: &str) -> String {
    words.split(' ').rfold(inside.to_string(), |inner, word| {
        let classes: Vec<_> = word.chars().map(String::from).collect();
        format!("<div class=\"{}\">{inner}</div>", classes.join(" "))
    })
}

/// Records three rows of three cards, and then the same with the very first card changed. The
/// cards are numbered from 0, row by row.
fn grid([page, row, card, changed]: [&str; 4], chosen: &[usize]) -> Recorder {
    let mut recorder = Recorder::default();
    for first in [card, changed] {
        let card = |at| {
            let mark = if chosen.contains(&at) { " data-chosen" } else { "" };
            wrap(if at == 0 { first } else { card }, &format!("<button{mark}></button>"))
        };
        let rows = [0, 3, 6].map(|at| wrap(row, &[at, at + 1, at + 2].map(card).concat()));
        recorder.record(&wrap(page, &rows.concat())).unwrap();
    }
    recorder
}

fn assert_exact_and_positional(grid: &Recorder, max_attempts: usize) {
    let found = grid.find(&Options { max_attempts, ..Options::default() }).unwrap();
    assert!(found.best.stability == Stability::Positional && found.was_cut_short);
    for target in &grid.targets {
        let matched = grid.matches(target.snapshot, found.best.selector.clone()).unwrap();
        assert_eq!(matched, target.elements);
    }
}

#[test]
fn a_card_that_gains_a_wrapper_does_not_make_it_give_up() {
    let grid = grid(["h bfh bgjk", "a e", "o ego bh", "o ego hi bh"], &[0, 3, 4]);
    for max_attempts in [0, 2_000, 100_000] {
        assert_exact_and_positional(&grid, max_attempts);
    }
}
