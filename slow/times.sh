#!/bin/sh
# Tries more shapes for idle cores, and more sizes of column-major sums, than test/hosts.sh has time
# for. Run it in the package's folder.
set -e

stet build --lib rust strided.stet -o dist/rust
cargo test --release --offline --quiet --manifest-path hosts/rust/Cargo.toml -- --ignored
