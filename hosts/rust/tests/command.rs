//! How the sample recorder's command fails. test/hosts.sh runs the commands that README.md shows.
use std::{fs, process::Command};

/// Runs a command that should fail, and returns its standard error.
fn complaint(arguments: &[&str]) -> String {
    let output = Command::new(env!("CARGO_BIN_EXE_recorder")).args(arguments).output().unwrap();
    assert_eq!(output.status.code(), Some(1));
    assert!(output.stdout.is_empty());
    String::from_utf8(output.stderr).unwrap()
}

#[test]
fn missing_arguments_get_the_usage() {
    let usage = "usage: recorder [--text] [--unstable ATTRIBUTE]... [--unstable-text TEXT]... \
        SNAPSHOT.html...\n";
    assert_eq!(complaint(&[]), usage);
    assert_eq!(complaint(&["--unstable"]), usage);
}

#[test]
fn a_page_with_nothing_chosen_is_reported() {
    let page = concat!(env!("CARGO_TARGET_TMPDIR"), "/nothing_chosen.html");
    fs::write(page, "<p></p>").unwrap();
    assert_eq!(complaint(&[page]), "no element was chosen\n");
}
