#!/bin/sh
# Draws 1,000 handovers from a map's own corners, which takes about a minute. Run it in the
# package's folder.
set -eu

stet build --lib rust zones.stet -o dist/rust
export CARGO_TARGET_DIR=dist/target
cargo test --offline --quiet --manifest-path hosts/rust/Cargo.toml --test redrawing -- \
  --ignored --nocapture
