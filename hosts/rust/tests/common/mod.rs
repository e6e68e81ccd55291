//! What the test files share. Each is a crate of its own, and uses only some of this.
#![allow(dead_code)]

use recorder::Recorder;
use stet_selectors::{Choice, Found, Options, Pages};

/// Records a snapshot of each page.
pub fn recorder(pages: &[impl AsRef<str>]) -> Recorder {
    let mut recorder = Recorder::default();
    for page in pages.iter().map(AsRef::as_ref) {
        recorder.record(page).unwrap_or_else(|error| panic!("{error}: {page}"));
    }
    recorder
}

pub fn with_text() -> Options {
    Options { use_text: true, ..Options::default() }
}

/// The best, and then each backup.
pub fn choices(found: &Found) -> impl Iterator<Item = &Choice> {
    [&found.best].into_iter().chain(&found.backups)
}

pub fn assert_exact(recorder: &Recorder, found: &Found) {
    for choice in choices(found) {
        for target in &recorder.targets {
            let matched = recorder.matches(target.snapshot, choice.selector.clone()).unwrap();
            assert_eq!(matched, target.elements);
        }
    }
}

/// Random numbers that a seed repeats.
pub struct Dice(pub u64);

impl Dice {
    pub fn below(&mut self, limit: usize) -> usize {
        self.0 = self.0.wrapping_mul(6364136223846793005).wrapping_add(1442695040888963407);
        (self.0 >> 33) as usize % limit
    }

    pub fn pick<T: Copy>(&mut self, choices: &[T]) -> T {
        choices[self.below(choices.len())]
    }
}
