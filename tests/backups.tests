// Backups, and the limit on their paths.

import random
import /selectors { Options }
import ./helpers/calls { again, found, shown, summary }

const letters: List<Text> = List.filled_by(26, at => "{Char(u8('a') + u8(at))}")

// A list with an item for each of the first letters, which takes the place of `L`.
fn items(count: Size, item: Str) -> Text {
  "ul" + letters[..count].map(letter => "\n " + item.replace("L", letter)).join("")
}

fn paths(count: Size, path: Str) -> Text {
  letters[..count].map(letter => path.replace("L", letter)).join(", ")
}

test "backups rely on other clues, up to the number asked for" {
  page = "p\n a #pay .pay name=pay <-\n a name=back"
  expect shown([page]) == `#pay; [name="pay"]; .pay`
  expect shown([page], Options { max_backups: 0 }) == "#pay"
  expect shown([page], Options { max_backups: 1_000_000 }) == `#pay; [name="pay"]; .pay`
}

test "a backup doesn't reuse an ancestor's clue, or a tag" {
  page = "body\n div #cart .basket\n  a href=/pay <-\n  p\n a href=/pay"
  expect shown([page]) == `#cart a; .basket [href="/pay"]`
}

test "a backup doesn't use an attribute whose value is already relied on" {
  expect shown(["p\n a name=pay <-\n a"]) == `[name="pay"]`
}

test "a backup doesn't use a value of an attribute that's already relied on" {
  // `[name="a"], [name="b"]` is exact too.
  expect shown(["p\n a name=a <-\n a name=b <-\n a"]) == "[name]"
}

test "a backup may be fragile, but never uses position" {
  expect shown(["ul\n li\n li #tea .active <-"]) == "#tea; .active (fragile)"
}

test "a backup may have 20 paths, and a longer one is passed over for the next" {
  item = "li\n  a .name .css-1x9fq2 href=/u/L <-\n  a .edit href=/e/L"
  addresses = paths(20, `[href="/u/L"]`)
  expect summary(found([items(20, item)])) == ".name; {addresses}; .css-1x9fq2 (fragile)"
  expect summary(found([items(21, item)])) == ".name; .css-1x9fq2 (fragile)"
}

test "the best has no limit on its paths, whether it's found or kept" {
  (ids, on_sale) = (paths(21, "#L"), items(21, "li #L .sale <-") + "\n li")
  expect summary(found([on_sale.replace(" .sale", "")])) == "{ids}"
  expect again(ids, [on_sale]) == "kept: {ids}; .sale"
  expect summary(found([on_sale])) == ".sale"
}

test "a backup that's passed over uses up no clues" {
  // The list is `[href="/a"] .go`, `[href="/b"] .go` and so on.
  item = "p href=/L\n  a .name .go .active <-\n  a .active"
  page = items(21, item) + "\n p href=/z\n  a .go"
  expect summary(found([page])) == ".name; .go.active (fragile)"
}

test "needless paths don't count toward a backup's 20" {
  // Each of these test hooks is taken first, and then made needless by the class beside it.
  pairs = items(18, "li .all .L data-testid=L <-\n li .all .L <-")
  last = "\n li .all .z data-testid=y <-\n li .all .z data-testid=z <-\n li data-testid=x"
  expect found([pairs + last]).backups[0].css
    == paths(18, ".L") + `, [data-testid="y"], [data-testid="z"]`
}

test "there's a backup exactly when 20 paths are enough for one" (seed: u64) {
  (own, shared) = (each("data-testid=", "#", "style="), each(".kind-", ".css-"))
  var rng = random.new(seed), outline = "ul\n li {own}other", groups = Set<Text>()
  choices = 1 + rng.below(60)
  for at in 0..18 + rng.below(20) {
    group = "{shared}{rng.below(choices)}"
    groups.add(group)
    outline.add("\n li .all {own}{at} {group} <-")
  }

  backups = found([outline]).backups
  expect backups.all(backup => backup.selector.paths.size <= 20)
  expect backups.is_empty() == (groups.size > 20)
}
