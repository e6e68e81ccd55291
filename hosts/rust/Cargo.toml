[package]
name = "recorder"
version = "0.1.0"
edition = "2021"

[dependencies]
stet_selectors = { path = "../../dist/rust" }
