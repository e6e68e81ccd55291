#!/bin/sh
# Builds the library for Rust, and runs the recorder's tests and its demo.
set -eu

stet build --lib rust selectors.stet -o dist/rust
cd hosts/rust
cargo test --offline --quiet --release
printed=$(cargo run --offline --quiet --release -- pages/monday.html pages/friday.html)
test "$printed" = 'best    #checkout .primary  (stable)
backup  .actions [type="submit"]  (stable)'
