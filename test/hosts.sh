#!/bin/sh
set -eu
# Builds the library for Rust, and runs the Rust caller's tests. It runs in the package's folder.

stet build --lib rust wylie.stet -o dist/rust
cargo test --offline --quiet --manifest-path hosts/rust/Cargo.toml --target-dir dist/target
