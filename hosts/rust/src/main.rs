//! Prints selectors for the elements that have `data-chosen` in the given HTML files.
use recorder::Recorder;
use std::{env, error::Error, fs, process::ExitCode};
use stet_selectors::{Choice, Options};

const USAGE: &str =
    "usage: recorder [--text] [--unstable ATTRIBUTE]... [--unstable-text TEXT]... SNAPSHOT.html...";

fn run() -> Result<(), Box<dyn Error>> {
    let mut recorder = Recorder::default();
    let mut options = Options::default();
    let mut arguments = env::args().skip(1);
    while let Some(argument) = arguments.next() {
        if argument == "--unstable" {
            options.unstable.attributes.push(arguments.next().ok_or(USAGE)?);
        } else if argument == "--unstable-text" {
            options.unstable.texts.push(arguments.next().ok_or(USAGE)?);
        } else if argument == "--text" {
            options.use_text = true;
        } else {
            let html =
                fs::read_to_string(&argument).map_err(|error| format!("{argument}: {error}"))?;
            recorder.record(&html).map_err(|error| format!("{argument}: {error}"))?;
        }
    }
    if recorder.targets.is_empty() {
        return Err(USAGE.into());
    }

    let found = recorder.find(&options)?;
    println!("best    {}", describe(&found.best));
    for backup in &found.backups {
        println!("backup  {}", describe(backup));
    }
    if found.was_cut_short {
        println!("The search was cut short, so there may be better selectors.");
    }
    Ok(())
}

fn describe(choice: &Choice) -> String {
    let note = if choice.uses_text { ", uses text" } else { "" };
    format!("{}  ({}{note})", choice.css, choice.stability.as_ref())
}

fn main() -> ExitCode {
    if let Err(error) = run() {
        eprintln!("{error}");
        return ExitCode::FAILURE;
    }
    ExitCode::SUCCESS
}
