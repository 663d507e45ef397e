[package]
name = "simulator"
version = "0.1.0"
edition = "2021"
default-run = "simulator"

[dependencies]
stet_strided = { path = "../../dist/rust" }
