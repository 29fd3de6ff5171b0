//! The helpers that the tests share.

// Each test file is a crate of its own, and uses only some of these.
#![allow(dead_code)]

pub mod maps;
pub mod random;
pub mod timing;
