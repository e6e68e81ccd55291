//! The selectors are for a browser, so the recorder has to see the page that a browser would.
mod common;

use common::{choices, recorder, Dice};
use recorder::Recorder;
use stet_selectors::*;

fn all_css(html: &str) -> Vec<String> {
    let found = recorder(&[html]).find(&Options::default()).unwrap();
    choices(&found).map(|choice| choice.css.clone()).collect()
}

fn elements(html: &str) -> Vec<Element> {
    let recorder = recorder(&[html]);
    (0..).map_while(|id| recorder.element(SnapshotId(0), ElementId(id)).unwrap()).collect()
}

fn texts(html: &str) -> Vec<String> {
    elements(html).into_iter().map(|element| element.text).collect()
}

fn is_refused(html: &str) -> bool {
    Recorder::default().record(html).is_err()
}

#[test]
fn a_closing_slash_is_no_attribute() {
    assert_eq!(all_css(r#"<p><input name="q" data-chosen /><input></p>"#), [r#"[name="q"]"#]);
}

#[test]
fn a_value_has_its_entities_decoded() {
    let page = r#"<p><a href="/?x&amp;y" data-chosen></a><a href="/"></a></p>"#;
    assert_eq!(all_css(page), [r#"[href="/?x&y"]"#]);
}

#[test]
fn any_line_end_in_a_value_is_a_line_feed() {
    let page =
        |end| format!(r#"<div><a title="one{end}two" data-chosen></a><a title="x"></a></div>"#);
    for end in ["\r\n", "\r", "\n"] {
        assert_eq!(all_css(&page(end)), [r#"[title="one\a two"]"#]);
    }
    assert_eq!(all_css(&page("&#13;")), [r#"[title="one\d two"]"#]);
}

#[test]
fn what_differs_only_in_case_is_a_look_alike() {
    let page = r#"<p><input type="submit" data-chosen><INPUT TYPE="SUBMIT"></p>"#;
    assert_eq!(all_css(page), ["input:nth-child(1)"]);
}

#[test]
fn markup_in_a_script_is_text() {
    let page = r#"<p><script>show("<a></a>")</script><a data-chosen></a></p>"#;
    assert_eq!(all_css(page), ["a"]);
}

#[test]
fn svg_keeps_its_case_and_has_no_clue_in_a_namespace() {
    let page = r##"<svg xmlns="x"><use/><linearGradient xlink:href="#a" data-chosen/></svg>"##;
    assert_eq!(all_css(page), ["linearGradient"]);
}

#[test]
fn an_attribute_with_a_colon_matches_an_svg_too() {
    let page = r#"<div><button x-on:click="close()" data-chosen></button><button></button><svg x-on:click="close()"></svg></div>"#;
    assert_eq!(all_css(page), [r"button[x-on\:click]"]);
    assert_eq!(all_css(&page.replace("svg", "span")), [r"button[x-on\:click]"]);
}

#[test]
fn an_attribute_with_a_colon_is_a_clue_to_an_svg_unless_it_is_in_a_namespace() {
    let page = r#"<div><svg :class="a" data-chosen></svg><svg></svg></div>"#;
    assert_eq!(all_css(page), [r"[\:class]"]);

    let page = r##"<div><svg><use xlink:href="#a" data-chosen></use><use xlink:href="#b"></use></svg></div>"##;
    assert_eq!(all_css(page), ["use:nth-child(1)"]);
}

#[test]
fn untidy_html_is_refused() {
    for html in ["<p></div>", "</p>", "<p", "<p a=\"b>", "<p a=b>", "<!-- "] {
        assert!(is_refused(html), "{html}");
    }
}

#[test]
fn what_it_cannot_read_as_a_browser_would_is_refused() {
    for html in ["<p><a data-chosen></a>", "<table><tr></tr></table>", "<a title=\"&euro;\"></a>"] {
        assert!(is_refused(html), "{html}");
    }
}

/// The names follow the table under "adjust foreign attributes" in the HTML standard.
#[test]
fn svg_and_mathml_have_the_attributes_that_html_would_except_those_in_a_namespace() {
    let mut wrong = Vec::new();
    for prefix in ["", ":", "x-on:", "xlink:", "XLink:", "xml:", "xmlns:"] {
        for local in
            "actuate arcrole base href lang role show space title type xlink xmlns".split(' ')
        {
            let is_in_namespace = match prefix {
                "xlink:" | "XLink:" => {
                    !["base", "lang", "space", "xlink", "xmlns"].contains(&local)
                }
                "xml:" => local == "lang" || local == "space",
                "xmlns:" => local == "xlink",
                _ => prefix.is_empty() && local == "xmlns",
            };
            let name = format!("{prefix}{local}");
            let in_html = vec![Attribute { name: name.to_lowercase(), value: "a".into() }];
            let in_foreign = if is_in_namespace { vec![] } else { in_html.clone() };
            for (page, expected) in [
                ("<p @></p>", &in_html),
                ("<svg @/>", &in_foreign),
                ("<svg><g @/></svg>", &in_foreign),
                ("<svg><foreignObject><p @></p></foreignObject></svg>", &in_html),
                ("<math><mi @/></math>", &in_foreign),
            ] {
                let page = page.replace('@', &format!("{name}=\"a\""));
                if elements(&page).last().unwrap().attributes != *expected {
                    wrong.push(page);
                }
            }
        }
    }
    assert!(wrong.is_empty(), "{} pages, such as {}", wrong.len(), wrong[0]);
}

#[test]
fn a_text_is_its_own_pieces_joined_with_tidy_spaces() {
    assert_eq!(texts("<p>\n Sa<b>x</b>v<!-- y -->e \t<br>\x0c\r it </p>"), ["Save it", "x", ""]);
    assert_eq!(texts("<p>&#32;a &#10; &lt;b&nbsp;</p>"), ["a <b\u{a0}"]);
    assert_eq!(texts("<p>&am<!-- -->p;</p>"), ["&amp;"]);
}

#[test]
fn an_opaque_element_has_text_only_if_that_is_part_of_the_page() {
    assert_eq!(texts("<title>a&amp;b</title><script>a&amp;b</script>"), ["a&b", "a&amp;b"]);
    assert_eq!(texts("<template>a</template><noscript><img></noscript>"), ["", ""]);
}

/// Makes up a page's elements, and writes them in any of the ways that mean the same.
struct Author {
    dice: Dice,
    html: String,
    elements: Vec<Element>,
}

/// Each attribute as it may be written, with the name and the value that a browser matches.
const ATTRIBUTES: [(&[&str], &str, &str); 6] = [
    (&["hidden", "HIDDEN", "hidden=\"\""], "hidden", ""),
    (&["type=\"submit\"", "Type=\"SUBMIT\""], "type", "submit"),
    (&["id=\"Pay\"", "ID=\"&#80;ay\""], "id", "Pay"),
    (&["href=\"/?a&b=1;/\"", "href=\"/?a&amp;b=1;&#x2F;\""], "href", "/?a&b=1;/"),
    (&["alt=\"<&quot;&amp;lt;>\"", "alt=\"&lt;&#34;&amp;lt;&gt;\""], "alt", "<\"&lt;>"),
    (&["title=\"\na\n\n&#13;\n\"", "title=\"&#10;a\n&#10;&#xD;\n\""], "title", "\na\n\n\r\n"),
];

impl Author {
    fn write(&mut self, spellings: &[&str]) {
        let text = self.dice.pick(spellings);
        self.html += text;
    }

    fn write_element(&mut self, tag: &str, parent: Option<ElementId>, position: i64) {
        let at = self.elements.len();
        let id = Some(ElementId(at as u64));
        self.write(&[&format!("<{tag}"), &format!("<{}", tag.to_uppercase())]);
        let mut attributes = Vec::new();
        for (spellings, name, value) in ATTRIBUTES {
            if self.dice.pick(&[true, false, false]) {
                self.write(&[" ", "\n  "]);
                self.write(spellings);
                attributes.push(Attribute { name: name.into(), value: value.into() });
            }
        }
        self.elements.push(Element {
            tag: tag.into(),
            attributes,
            parent,
            position,
            text: String::new(),
        });

        if ["input", "source", "wbr"].contains(&tag) {
            return self.write(&[">", "/>", " />"]);
        }
        self.write(&[">", " >"]);
        if tag != "div" {
            let text = self.dice.pick(&["", "<b></b>", "a<b", "</div>"]);
            self.html += text;
            self.elements[at].text += text;
        } else if self.elements.len() < 12 {
            for position in 1..=self.dice.pick(&[0, 2, 3]) {
                let (written, text) =
                    self.dice.pick(&[("", ""), ("a &euro; b", "a \0 b"), ("<!-- <b> -->", "")]);
                self.html += written;
                self.elements[at].text += text;
                let tag =
                    self.dice.pick(&["div", "div", "input", "source", "wbr", "script", "textarea"]);
                self.write_element(tag, id, position);
            }
        }
        self.write(&[&format!("</{tag}>"), &format!("</{}>", tag.to_uppercase())]);
    }
}

#[test]
fn a_page_reads_the_same_however_it_is_written_and_only_if_it_is_whole() {
    for seed in 0..500 {
        let mut author = Author { dice: Dice(seed), html: String::new(), elements: Vec::new() };
        author.write_element("div", None, 1);
        let line_end = author.dice.pick(&["\n", "\r\n", "\r"]);
        let html = author.html.replace('\n', line_end);

        assert_eq!(elements(&html), author.elements, "{html}");

        let recorder = recorder(&[&html]);
        let ids = || (0..author.elements.len() as u64).map(ElementId);
        for id in ids() {
            let children = ids().filter(|own| author.elements[own.0 as usize].parent == Some(id));
            assert_eq!(recorder.children(SnapshotId(0), id).unwrap(), Vec::from_iter(children));
        }

        for size in 1..html.len() {
            assert!(is_refused(&html[..size]), "{}", &html[..size]);
        }
    }
}
