//! Spells names and values as a browser matches them.
use super::is_in;
use stet_selectors::Attribute;

/// A browser ignores the case of these attributes' values when it matches a selector.
const CASELESS_VALUES: &str = "accept accept-charset align alink axis bgcolor charset checked \
    clear codetype color compact declare defer dir direction disabled enctype face frame hreflang \
    http-equiv lang language link media method multiple nohref noresize noshade nowrap readonly \
    rel rev rules scope scrolling selected shape target text type valign valuetype vlink";

/// On SVG and MathML, HTML puts these in a namespace, where a selector doesn't match them.
const NAMESPACED: &str = "xlink:actuate xlink:arcrole xlink:href xlink:role xlink:show \
    xlink:title xlink:type xml:lang xml:space xmlns xmlns:xlink";

/// On an HTML element, gives one spelling to whatever a browser matches without regard to case.
pub fn adjust_html(tag: &mut str, attributes: &mut [Attribute]) {
    tag.make_ascii_lowercase();
    for attribute in attributes {
        attribute.name.make_ascii_lowercase();
        if is_in(CASELESS_VALUES, &attribute.name) {
            attribute.value.make_ascii_lowercase();
        }
    }
}

/// On an SVG or MathML element, leaves out the attributes that a selector can't match. Case matters
/// there, as in `viewBox`, but no name with a colon has capitals.
pub fn adjust_foreign(attributes: &mut Vec<Attribute>) {
    attributes.retain(|own| !is_in(NAMESPACED, &own.name));
    for own in attributes.iter_mut().filter(|own| own.name.contains(':')) {
        own.name.make_ascii_lowercase();
    }
}
