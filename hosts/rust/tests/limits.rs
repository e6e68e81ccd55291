//! Answers that may surprise a user. README.md lists them as limits, so keep it in step with these.
mod common;

use common::{choices, recorder, with_text};
use stet_selectors::*;

/// Lists the best and then each backup, as in `#pay (stable)`.
fn selectors(html: &str, options: &Options) -> Vec<String> {
    let found = recorder(&[html]).find(options).unwrap();
    choices(&found)
        .map(|choice| format!("{} ({})", choice.css, choice.stability.as_ref()))
        .collect()
}

#[test]
fn some_passing_states_and_generated_ids_pass_as_stable() {
    for (attribute, css) in [
        (r#"class="isActive""#, ".isActive"),
        (r#"class="has-error""#, ".has-error"),
        (r#"data-active="true""#, r#"[data-active="true"]"#),
        (r#"id="«r1»""#, "#«r1»"),
        (r#"id=":R1m:""#, r"#\:R1m\:"),
    ] {
        let page = format!("<p><a></a><a {attribute} data-chosen></a></p>");
        assert_eq!(selectors(&page, &Options::default()), [format!("{css} (stable)")]);
    }
}

#[test]
fn marking_id_leaves_an_attribute_that_repeats_one() {
    let page =
        r#"<form><label for="xyz"></label><label id="first" for="abc" data-chosen></label></form>"#;
    let mut options = Options::default();
    assert_eq!(selectors(page, &options), ["#first (stable)", r#"[for="abc"] (stable)"#]);

    options.unstable.attributes.push("id".into());
    assert_eq!(selectors(page, &options), [r#"[for="abc"] (stable)"#]);

    options.unstable.attributes.push("for".into());
    assert_eq!(selectors(page, &options), ["label:nth-child(2) (positional)"]);
}

#[test]
fn marking_a_text_leaves_an_attribute_that_repeats_it() {
    let page = r#"<div><button aria-label="Al">Al</button><button aria-label="Bob" data-chosen>Bob</button></div>"#;
    let by_label = r#"[aria-label="Bob"] (stable)"#;
    let mut options = with_text();
    assert_eq!(selectors(page, &options), [by_label, r#":text-is("Bob") (stable)"#]);

    options.unstable.texts.push("bob".into());
    assert_eq!(selectors(page, &options), [by_label]);
}

#[test]
fn a_custom_elements_value_is_a_clue_unless_it_is_marked() {
    let page = r#"<form><ion-input name="a" value="ann"></ion-input><ion-input name="b" value="lee" data-chosen></ion-input></form>"#;
    let by_name = r#"[name="b"] (stable)"#;
    let mut options = Options::default();
    assert_eq!(selectors(page, &options), [by_name, r#"[value="lee"] (fragile)"#]);

    options.unstable.attributes.push("value".into());
    assert_eq!(selectors(page, &options), [by_name]);
}

#[test]
fn an_editor_hides_a_links_text_but_not_its_address() {
    let page = r#"<div contenteditable><a href="/a"></a><a href="/b" data-chosen>Mine</a></div>"#;
    assert_eq!(selectors(page, &with_text()), [r#"[href="/b"] (stable)"#]);
}

#[test]
fn with_text_on_a_column_is_picked_by_listing_its_texts() {
    let rows = ["0.50", "1.50", "2.50"]
        .map(|price| format!("<tr><td>Tea</td><td data-chosen>{price}</td></tr>"));
    let page = format!("<table><tbody>{}</tbody></table>", rows.concat());
    assert_eq!(selectors(&page, &Options::default()), ["td:nth-child(2) (positional)"]);

    let listed = r#":text-is("0.50"), :text-is("1.50"), :text-is("2.50") (fragile)"#;
    assert_eq!(selectors(&page, &with_text()), [listed]);

    let table = recorder(&[&page]);
    let by_position = table.find(&Options::default()).unwrap().best.selector;
    let again = Options { previous: Some(by_position), ..with_text() };
    assert_eq!(selectors(&page, &again), [listed]);
    assert!(!table.find(&again).unwrap().was_previous_kept);
}
