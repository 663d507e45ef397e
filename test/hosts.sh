#!/bin/sh
# Builds the library for Rust, and runs the caller and its tests. It runs in the package's folder.
set -e

stet build --lib rust strided.stet -o dist/rust
cargo test --release --offline --quiet --manifest-path hosts/rust/Cargo.toml
cargo run --release --offline --quiet --manifest-path hosts/rust/Cargo.toml > dist/demo.txt
diff hosts/rust/demo.txt dist/demo.txt

# The benchmark compares its answers too, here on 16 million elements.
cargo run --release --offline --quiet --manifest-path hosts/rust/Cargo.toml --bin bench 4000

# So does the race between weighted sums and the chains of calls that they replace.
cargo run --release --offline --quiet --manifest-path hosts/rust/Cargo.toml --bin steps 3

# Three steps of the load that the library is tuned for. Its checksums are from before the tuning.
cargo run --release --offline --quiet --manifest-path hosts/rust/Cargo.toml --bin load 3 > dist/load.txt
diff hosts/rust/load.txt dist/load.txt
