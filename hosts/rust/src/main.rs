//! Prints selectors for the elements that have `data-chosen` in the given HTML files.
use recorder::Recorder;
use std::{env, error::Error, fs, process::ExitCode};
use stet_selectors::Options;

const USAGE: &str = "usage: recorder [--unstable ATTRIBUTE]... SNAPSHOT.html...";

fn run() -> Result<(), Box<dyn Error>> {
    let mut recorder = Recorder::default();
    let mut options = Options::default();
    let mut arguments = env::args().skip(1);
    while let Some(argument) = arguments.next() {
        if argument == "--unstable" {
            options.unstable.attributes.push(arguments.next().ok_or(USAGE)?);
        } else {
            let html =
                fs::read_to_string(&argument).map_err(|error| format!("{argument}: {error}"))?;
            recorder.record(&html).map_err(|error| format!("{argument}: {error}"))?;
        }
    }
    if recorder.targets.is_empty() {
        return Err(USAGE.into());
    }

    let found = recorder.find(&options)?;
    println!("best    {}  ({})", found.best.css, found.best.stability.as_ref());
    for backup in &found.backups {
        println!("backup  {}  ({})", backup.css, backup.stability.as_ref());
    }
    if found.was_cut_short {
        println!("The search was cut short, so there may be better selectors.");
    }
    Ok(())
}

fn main() -> ExitCode {
    if let Err(error) = run() {
        eprintln!("{error}");
        return ExitCode::FAILURE;
    }
    ExitCode::SUCCESS
}
