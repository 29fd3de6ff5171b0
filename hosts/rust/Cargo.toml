[package]
name = "launch"
version = "0.1.0"
edition = "2021"

[dependencies]
stet_zones = { path = "../../dist/rust" }
