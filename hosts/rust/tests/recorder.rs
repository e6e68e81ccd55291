//! The library as a Rust program sees it.
mod common;

use common::{choices, recorder};
use stet_selectors::stet::{BoxError, Error};
use stet_selectors::*;

const MONDAY: &str = include_str!("../pages/monday.html");
const FRIDAY: &str = include_str!("../pages/friday.html");

#[test]
fn a_selector_from_monday_survives_fridays_deploy() {
    let best = recorder(&[MONDAY]).find(&Options::default()).unwrap().best;
    assert_eq!((best.css.as_str(), best.stability), ("#checkout .primary", Stability::Stable));

    let friday = recorder(&[FRIDAY]);
    assert_eq!(friday.matches(SnapshotId(0), best.selector).unwrap(), friday.targets[0].elements);
}

#[test]
fn a_backup_still_works_when_the_best_breaks() {
    let found = recorder(&[MONDAY, FRIDAY]).find(&Options::default()).unwrap();
    let renamed = recorder(&[&FRIDAY.replace("checkout", "payment")]);
    let matches =
        |choice: &Choice| renamed.matches(SnapshotId(0), choice.selector.clone()).unwrap();
    assert_eq!(matches(&found.best), []);
    assert_eq!(matches(&found.backups[0]), renamed.targets[0].elements);
}

#[test]
fn the_selector_is_structured() {
    let page = r#"<ul><li class="sale" data-chosen></li><li></li></ul>"#;
    let selector = recorder(&[page]).find(&Options::default()).unwrap().best.selector;
    let step = Step { clues: vec![Clue::Class("sale".into())], is_child: false };
    assert_eq!(selector, Selector { paths: vec![Path { steps: vec![step] }] });
    assert_eq!(to_css(&selector).unwrap(), ".sale");
}

#[test]
fn a_failure_arrives_as_a_problem() {
    let result = recorder(&["<p></p>"]).find(&Options::default());
    assert!(matches!(result, Err(Error::Failed(Problem::NothingChosen))));
}

#[test]
fn the_callers_own_error_comes_back() {
    struct Closed;
    impl Pages for Closed {
        fn element(&self, _: SnapshotId, _: ElementId) -> Result<Option<Element>, BoxError> {
            Err("the browser has closed".into())
        }
        fn children(&self, _: SnapshotId, _: ElementId) -> Result<Vec<ElementId>, BoxError> {
            Err("the browser has closed".into())
        }
        fn matches(&self, _: SnapshotId, _: Selector) -> Result<Vec<ElementId>, BoxError> {
            Err("the browser has closed".into())
        }
    }

    let result = find(&recorder(&[MONDAY]).targets, &Options::default(), &Closed);
    let Err(Error::Call(error)) = result else { panic!("{result:?}") };
    assert_eq!(error.cause.unwrap().to_string(), "the browser has closed");
}

#[test]
fn a_selector_that_css_cannot_say_is_refused() {
    let path = |clues: Vec<Clue>| Path { steps: vec![Step { clues, is_child: false }] };
    let tag = |name: &str| Clue::Tag(name.into());
    for paths in [
        vec![path(vec![tag("t"), tag("d")])],
        vec![path(vec![Clue::Class("a\0".into())])],
        vec![path(vec![Clue::OwnText("a\0".into())])],
        vec![path(vec![Clue::ContainedText("a\0".into())])],
        vec![Path { steps: vec![] }, path(vec![tag("a")])],
        vec![],
    ] {
        let css = to_css(&Selector { paths });
        assert!(css.is_err(), "{css:?}");
    }
}

#[test]
fn a_filled_in_login_form_leaks_nothing() {
    let page = r#"<form><input type="email" name="user" value="ann@example.com">
        <INPUT TYPE="Password" name="pw" VALUE="hunter2" data-chosen></form>"#;
    let found = recorder(&[page]).find(&Options::default()).unwrap();
    let all: Vec<_> = choices(&found).map(|choice| &choice.css).collect();
    assert_eq!(all, [r#"[name="pw"]"#, r#"[type="password"]"#]);
}

#[test]
fn the_last_recordings_selector_is_kept_until_it_breaks() {
    let last = recorder(&[MONDAY]).find(&Options::default()).unwrap();
    assert!(!last.was_previous_kept);
    let options = Options { previous: Some(last.best.selector.clone()), ..Options::default() };

    let hooked = FRIDAY.replace("data-chosen", r#"data-testid="pay" data-chosen"#);
    let found = recorder(&[&hooked]).find(&options).unwrap();
    assert!(found.was_previous_kept);
    assert_eq!(found.best, last.best);
    assert_eq!(found.backups[0].css, r#"[data-testid="pay"]"#);

    let renamed = recorder(&[&hooked.replace("checkout", "payment")]);
    assert_eq!(renamed.find(&options).unwrap(), renamed.find(&Options::default()).unwrap());
}

#[test]
fn a_previous_selector_that_css_cannot_say_is_refused() {
    let options = Options { previous: Some(Selector { paths: vec![] }), ..Options::default() };
    let result = recorder(&[MONDAY]).find(&options);
    assert!(matches!(result, Err(Error::Call(_))), "{result:?}");
}
