#!/bin/sh
# Builds the library for Rust, and runs the recorder's tests and its demo.
set -eu

stet build --lib rust selectors.stet -o dist/rust
cd hosts/rust
cargo test --offline --quiet --release

shop() { cargo run --offline --quiet --release -- "$@" pages/monday.html pages/friday.html; }
printed=$(shop)
test "$printed" = 'best    #checkout .primary  (stable)
backup  .actions [type="submit"]  (stable)'
printed=$(shop --unstable id)
test "$printed" = 'best    .actions .primary  (stable)
backup  [action="/pay"] [type="submit"]  (stable)'

customers() { cargo run --offline --quiet --release -- "$@" pages/customers.html; }
test "$(customers)" = 'best    tr:nth-child(2) .del  (positional)'
test "$(customers --text)" = 'best    tr:has(:text-is("Bob Fitzgerald")) .del  (stable, uses text)'
test "$(customers --text --unstable-text 'bob*')" = \
  'best    tr:has(:text-is("Admin")) .del  (stable, uses text)'
test "$(customers --text --unstable-text '*')" = 'best    tr:nth-child(2) .del  (positional)'
