//! Grids of look-alike cards with utility classes, on which a search runs out of attempts.
mod common;

use common::{assert_exact, recorder, Dice};
use recorder::Recorder;
use stet_selectors::stet::Error;
use stet_selectors::*;

/// Writes a word's letters as the attributes of a `div`.
type Markup = fn(&str) -> String;

fn classes(word: &str) -> String {
    format!("class=\"{}\"", word.chars().map(String::from).collect::<Vec<_>>().join(" "))
}

/// These mislead a search as classes do, and leaving out classes is no way around them.
fn flags(word: &str) -> String {
    word.chars().map(|letter| format!(" data-{letter}")).collect()
}

/// Records three rows of three cards, and then the same with the very first card changed. The
/// cards are numbered from 0, row by row. Each word stands for a `div`, outermost first.
fn grid(markup: Markup, [page, row, card, changed]: [&str; 4], chosen: &[usize]) -> Recorder {
    let wrap = |words: &str, inside: &str| {
        let div = |inner, word| format!("<div {}>{inner}</div>", markup(word));
        words.split(' ').rfold(inside.to_string(), div)
    };
    recorder(&[card, changed].map(|first| {
        let card = |at| {
            let mark = if chosen.contains(&at) { " data-chosen" } else { "" };
            wrap(if at == 0 { first } else { card }, &format!("<button{mark}></button>"))
        };
        let rows = [0, 3, 6].map(|at| wrap(row, &[at, at + 1, at + 2].map(card).concat()));
        wrap(page, &rows.concat())
    }))
}

fn assert_exact_and_positional(grid: &Recorder, max_attempts: usize) {
    let found = grid.find(&Options { max_attempts, ..Options::default() }).unwrap();
    assert!(found.best.stability == Stability::Positional && found.was_cut_short);
    assert_exact(grid, &found);
}

#[test]
fn a_card_that_gains_a_wrapper_does_not_make_it_give_up() {
    let grid = grid(classes, ["h bfh bgjk", "a e", "o ego bh", "o ego hi bh"], &[0, 3, 4]);
    for max_attempts in [0, 2_000, 100_000] {
        assert_exact_and_positional(&grid, max_attempts);
    }
}

#[test]
fn trying_again_with_more_attempts_does_not_lose_the_answer() {
    for grid in [
        grid(classes, ["e", "b abhi", "adej cij e bei eg", "adej cij e abdf bei eg"], &[0, 1, 3]),
        grid(flags, ["da hjlc", "lie", "b hb i lb", "b hb i lcj lb"], &[0, 3, 5]),
    ] {
        for max_attempts in [2_000, 10_000, 100_000] {
            assert_exact_and_positional(&grid, max_attempts);
        }
    }
}

#[test]
fn more_attempts_can_still_show_that_there_is_no_selector() {
    let words = ["i clkl", "dh hhi", "ga", "ga ek"];
    let mut moved = grid(classes, words, &[0]);
    moved.targets[1] = grid(classes, words, &[6]).targets[1].clone();
    let find = |max_attempts| moved.find(&Options { max_attempts, ..Options::default() });
    assert!(matches!(find(2_000), Err(Error::Failed(Problem::GaveUp))));
    assert!(matches!(find(100_000), Err(Error::Failed(Problem::NoSelector))));
}

fn word(dice: &mut Dice) -> String {
    (0..=dice.below(4)).map(|_| char::from(b'a' + dice.below(12) as u8)).collect()
}

fn words(dice: &mut Dice, most: usize) -> Vec<String> {
    (0..=dice.below(most)).map(|_| word(dice)).collect()
}

/// A grid whose first card is chosen, along with up to two others, and gains a wrapper.
fn made_up_grid(markup: Markup, seed: u64) -> Recorder {
    let mut dice = Dice(seed);
    let [page, row, card] = [3, 2, 5].map(|most| words(&mut dice, most));
    let mut changed = card.clone();
    changed.insert(dice.below(card.len() + 1), word(&mut dice));
    let [page, row, card, changed] = [page, row, card, changed].map(|words| words.join(" "));
    grid(markup, [&page, &row, &card, &changed], &[0, dice.below(9), dice.below(9)])
}

fn options(max_attempts: usize, marks_class: bool) -> Options {
    let mut options = Options { max_attempts, ..Options::default() };
    options.unstable.attributes.extend(marks_class.then(|| "class".into()));
    options
}

/// Lists the made-up grids that have an answer with `before`, and none with `after`.
fn lost_answers(markup: Markup, before: &Options, after: &Options) -> Vec<u64> {
    let is_lost = |grid: Recorder| grid.find(after).is_err() && grid.find(before).is_ok();
    (0..150).filter(|&seed| is_lost(made_up_grid(markup, seed))).collect()
}

#[test]
fn it_never_gives_up_where_marking_class_would_give_an_answer() {
    let lost =
        [0, 30, 2_000].map(|it| lost_answers(classes, &options(it, true), &options(it, false)));
    assert!(lost.iter().all(Vec::is_empty), "{lost:?}");
}

#[test]
fn more_attempts_than_the_default_never_fail_where_the_default_succeeds() {
    let more = options(5_000, false);
    let lost = [classes, flags].map(|markup| lost_answers(markup, &Options::default(), &more));
    assert!(lost.iter().all(Vec::is_empty), "{lost:?}");
}
