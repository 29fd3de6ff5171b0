#!/bin/sh
# Builds the library as a crate, and runs the Rust caller's tests and README.md's example. It runs
# in the package's folder.
set -eu

stet build --lib rust zones.stet -o dist/rust

# The crate prints whatever is Shown as text, which a precision such as {:.2} cuts short. So no
# number may be Shown, but for the two from `big`, which README.md warns of. The rest are messages.
allowed='BadInput HandoverRefusal Integer Nat Refusal UndoRefusal'
printable=$(sed -n 's/^impl std::fmt::Display for \(.*\) {$/\1/p' dist/rust/src/bound.rs | sort)
if [ "$(echo $printable)" != "$allowed" ]; then
  echo "Rust can print" $printable "directly, and should only print $allowed" >&2
  exit 1
fi

export CARGO_TARGET_DIR=dist/target
cargo test --offline --quiet --manifest-path hosts/rust/Cargo.toml

# README.md's example, built in place of the demo, has to print what's shown there.
readme_block() { sed -n '/^```'"$1"'$/,/^```$/p' README.md | grep -v '^```'; }
mkdir -p dist/example/src
sed 's/"launch"/"example"/' hosts/rust/Cargo.toml > dist/example/Cargo.toml
readme_block rust > dist/example/src/main.rs
cargo run --offline --quiet --manifest-path dist/example/Cargo.toml > dist/example/output.txt
readme_block text | diff - dist/example/output.txt
