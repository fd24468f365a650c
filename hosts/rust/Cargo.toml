[package]
name = "catalog"
version = "0.1.0"
edition = "2021"

[dependencies]
stet_wylie = { path = "../../dist/rust" }
