// Typed values and private texts, which are no clues.

import /src/fake_pages { select_all }
import /src/made_up_site { Theme, made_up_site }
import /src/model
import /src/unstable { Unstable }
import ./helpers/calls { find_in, found, shown, with_text }

test "what was typed into a login form is in no selector" {
  user = "\n input type=email name=user value=ann@example.com"
  password = "\n input type=password name=pw value=hunter2"
  expect shown(["form{user}{password} <-"]) == `[name="pw"]; [type="password"]`
  expect shown(["form{user} <-{password}"]) == `[name="user"]; [type="email"]`
}

test "position takes the place of a typed value, and of there being one" {
  first = each("input value=Ann", "input")
  expect shown(["form\n {first}\n input value=Lee <-"]) == "input:nth-child(2) (positional)"
}

test "a radio button's value is a fragile clue" {
  radio = "\n input type=radio name=ship"
  page = "form{radio} value=standard{radio} value=express <-"
  expect shown([page]) == `[value="express"] (fragile)`
}

test "an ancestor's typed value is no clue" {
  page = "form\n x-field type=password value=a\n  b\n x-field type=password value=hunter2\n  b <-"
  expect shown([page]) == "x-field:nth-child(2) b (positional)"
}

test "a typed value can't stand in for a radio button's that's the same" {
  pages = ["form\n input\n input type=radio value=on <-", "form\n input value=on <-\n input"]
  expect found(pages) fails :no_selector
}

test "a private text is no clue to its element" {
  tag = each("textarea", "TextArea", "script", "SCRIPT", "style", "Style")
  page = "form\n {tag} | hello\n {tag} | my secret <-"
  expect shown([page], with_text()) == "{tag}:nth-child(2) (positional)"
}

test "what's inside an editor is no clue to itself or to its row" {
  editor = each("contenteditable", "ContentEditable=false")
  row = "\n li\n  div {editor}\n   p | hello\n  button | Send"
  page = "ul{row}" + row.replace("hello", "my secret")
  marks = each(Unstable {}, Unstable { attributes: ["contenteditable"] })
  expect shown([page + " <-"], with_text(marks)) == "li:nth-child(2) button (positional)"
  expect shown([page.replace("secret", "secret <-")], with_text(marks))
    == "li:nth-child(2) p (positional)"
}

test "a private text can't stand in for a plain one that's the same" {
  pages = ["div\n p\n p | hello <-", "div contenteditable\n p | hello <-\n p"]
  expect shown(pages, with_text()) fails :no_selector
}

test "every selector still works before anything has been typed" (seed: u64) {
  site = made_up_site(seed, each(1..=3), 10, each(Theme.form, Theme.inbox))
  result = find_in(site, each(2_000, 3, 0)) catch :no_selector | :gave_up { return }

  replayed = model.before_typing(site.pages)
  for choice in [result.best] + result.backups {
    for at, target in replayed.targets {
      expect select_all(replayed.snapshots[at], choice.selector) == target.elements
    }

    // A path that matched nothing now would be harmless to the test, and could still leak a value.
    expect choice.selector.paths.all(path => not model.matched_places(replayed, path).is_empty())
  }
}
