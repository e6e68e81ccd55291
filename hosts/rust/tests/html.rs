//! The selectors are for a browser, so the recorder has to see the page that a browser would.
use recorder::Recorder;
use stet_selectors::*;

fn all_css(html: &str) -> Vec<String> {
    let mut recorder = Recorder::default();
    recorder.record(html).unwrap();
    let found = recorder.find(&Options::default()).unwrap();
    [found.best].into_iter().chain(found.backups).map(|choice| choice.css).collect()
}

#[test]
fn a_closing_slash_is_no_attribute() {
    assert_eq!(all_css(r#"<p><input name="q" data-chosen /><input></p>"#), [r#"[name="q"]"#]);
}

#[test]
fn a_value_has_its_entities_decoded() {
    let page = r#"<p><a href="/?x&amp;y" data-chosen></a><a href="/"></a></p>"#;
    assert_eq!(all_css(page), [r#"[href="/?x&y"]"#]);
}

#[test]
fn what_differs_only_in_case_is_a_look_alike() {
    let page = r#"<p><input type="submit" data-chosen><INPUT TYPE="SUBMIT"></p>"#;
    assert_eq!(all_css(page), ["input:nth-child(1)"]);
}

#[test]
fn markup_in_a_script_is_text() {
    let page = r#"<p><script>show("<a></a>")</script><a data-chosen></a></p>"#;
    assert_eq!(all_css(page), ["a"]);
}

#[test]
fn what_it_cannot_read_as_a_browser_would_is_refused() {
    for html in ["<p><a data-chosen></a>", "<table><tr></tr></table>", "<a title=\"&euro;\"></a>"] {
        assert!(Recorder::default().record(html).is_err(), "{html}");
    }
}
