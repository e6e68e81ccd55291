//! Pages as large and as awkward as real ones get. Add `-- --nocapture` to see the times.
mod common;

use common::{assert_exact, recorder, with_text};
use std::time::{Duration, Instant};
use stet_selectors::*;

fn find_exact(name: &str, pages: &[String]) -> Found {
    find_timed(name, pages, &Options::default()).0
}

/// Finds selectors, checks each against every snapshot, and checks that the best is then kept.
fn find_timed(name: &str, pages: &[String], options: &Options) -> (Found, Duration) {
    let recorder = recorder(pages);
    let start = Instant::now();
    let found = recorder.find(options).unwrap();
    let time = start.elapsed();
    println!("{name}: {time:.1?}, {:.80}", found.best.css);
    assert_exact(&recorder, &found);

    let options = Options { previous: Some(found.best.selector.clone()), ..options.clone() };
    let start = Instant::now();
    let again = recorder.find(&options).unwrap();
    println!("{name}, kept: {:.1?}", start.elapsed());
    assert!(again.was_previous_kept && again.best == found.best && again.backups == found.backups);
    (found, time)
}

fn mark(is_chosen: bool) -> &'static str {
    ["", " data-chosen"][usize::from(is_chosen)]
}

/// Wraps HTML in layers that each have a dozen layout classes.
fn wrap(html: &str, depth: usize) -> String {
    (0..depth).fold(html.to_string(), |inner, level| {
        let classes: Vec<_> =
            (0..12).map(|at| format!("m-{}", (level * 7 + at * 3) % 40)).collect();
        format!("<div class=\"{}\">{inner}</div>", classes.join(" "))
    })
}

/// A shop of 10,000 cards, which is about 100,000 elements.
fn shop(depth: usize, card_attribute: fn(usize) -> String, is_chosen: fn(usize) -> bool) -> String {
    let cards = (0..10_000).map(|at| {
        let buttons = format!("<a class=\"save\"></a><a class=\"buy\"{}></a>", mark(is_chosen(at)));
        format!("<li class=\"card\" {}>{}</li>", card_attribute(at), wrap(&buttons, 7))
    });
    wrap(&format!("<ul>{}</ul>", cards.collect::<String>()), depth)
}

/// Spells a number in letters, so that it doesn't look generated.
fn word(number: usize) -> String {
    number.to_string().bytes().map(|digit| char::from(digit - b'0' + b'a')).collect()
}

#[test]
fn one_button_in_three_large_snapshots() {
    let sku = |at| format!("data-sku=\"{}\"", word(at));
    let pages = [15, 16, 18].map(|depth| shop(depth, sku, |at| at == 7_000));
    let found = find_exact("one button", &pages);
    assert_eq!(found.best.css, "[data-sku=\"haaa\"] .buy");
    assert!(!found.was_cut_short);
}

#[test]
fn one_of_many_identical_buttons() {
    let pages = [15, 16, 18].map(|depth| shop(depth, |_| String::new(), |at| at == 7_000));
    let found = find_exact("identical buttons", &pages);
    assert_eq!(found.best.css, "li:nth-child(7001) .buy");
    assert!(!found.was_cut_short);
}

#[test]
fn ten_thousand_chosen_buttons() {
    let found = find_exact("all buttons", &[shop(15, |_| String::new(), |_| true)]);
    assert_eq!(found.best.css, ".buy");
}

#[test]
fn five_hundred_unrelated_rows() {
    let rows = (0..2_000).map(|at| format!("<tr id=\"{}\"{}></tr>", word(at), mark(at % 4 == 1)));
    let page = wrap(&format!("<table><tbody>{}</tbody></table>", rows.collect::<String>()), 15);
    let found = find_exact("unrelated rows", &[page]);
    assert_eq!((found.best.selector.paths.len(), found.best.stability), (500, Stability::Stable));
}

#[test]
fn an_element_that_only_its_depth_sets_apart() {
    let open: String = (0..200).map(|at| format!("<div{}>", mark(at == 150))).collect();
    let found = find_exact("deep nesting", &[open + &"</div>".repeat(200)]);
    assert_eq!(found.best.stability, Stability::Stable);
}

#[test]
fn too_many_combinations_still_need_no_position() {
    // Each of 30 rivals lacks its own four classes, so there are 4^30 equally good answers.
    let link = |lacks: usize| {
        let classes: Vec<_> = (0..120).filter(|at| at / 4 != lacks).map(word).collect();
        format!("<a class=\"{}\"{}></a>", classes.join(" "), mark(lacks == 30))
    };
    let found = find_exact("combinations", &[wrap(&(0..=30).map(link).collect::<String>(), 15)]);
    assert_eq!(found.best.selector.paths[0].steps[0].clues.len(), 30);
    assert!(found.was_cut_short && found.best.stability == Stability::Stable);
}

#[test]
fn images_that_differ_only_in_huge_urls() {
    let data = "a".repeat(300_000);
    let image = |at| format!("<img src=\"data:,{data}{}\"{}>", word(at), mark(at == 70));
    let found = find_exact("huge URLs", &[wrap(&(0..100).map(image).collect::<String>(), 15)]);
    assert_eq!(found.best.css, "img:nth-child(71)");
}

#[test]
fn one_of_many_filled_in_fields() {
    let field = |at| format!("<input value=\"{}\"{}>", word(at), mark(at == 70_000));
    let page = wrap(&(0..100_000).map(field).collect::<String>(), 15);
    let found = find_exact("filled-in fields", &[page.clone(), page.clone(), page]);
    assert_eq!(found.best.css, "input:nth-child(70001)");
    assert!(!found.was_cut_short);
}

#[test]
fn one_of_ten_thousand_rows_by_its_name() {
    let row = |at| {
        let other = word(at);
        let (name, role) =
            if at == 7_000 { ("Bob Fitzgerald", "Admin") } else { (&*other, "Editor") };
        let button = format!("<button class=\"del\"{}>Delete</button>", mark(at == 7_000));
        format!("<tr><td>{name}</td><td>{role}</td><td>{button}</td></tr>")
    };
    let page =
        format!("<table><tbody>{}</tbody></table>", (1..=10_000).map(row).collect::<String>());
    let (found, time) = find_timed("named rows", &[page], &with_text());
    assert_eq!(found.best.css, r#"tr:has(:text-is("Bob Fitzgerald")) .del"#);
    assert!(found.backups.is_empty() && !found.was_cut_short);
    assert!(time < Duration::from_secs(1), "{time:?}");
}

#[test]
fn a_column_of_ten_thousand_links() {
    let row = |at| {
        let name = format!(r#"<a class="name" href="/u/{at}" data-chosen>User {at}</a>"#);
        format!(r#"<tr><td>{name}</td><td><a class="edit" href="/e/{at}">Edit</a></td></tr>"#)
    };
    let page =
        format!("<table><tbody>{}</tbody></table>", (1_000..11_000).map(row).collect::<String>());
    for (snapshots, options) in [(1, Options::default()), (1, with_text()), (2, Options::default())]
    {
        let (found, time) = find_timed("column", &vec![page.clone(); snapshots], &options);
        assert_eq!((found.best.css.as_str(), found.backups.len()), (".name", 0));
        assert!(time < Duration::from_secs(10), "{time:?}");
    }
}
