// Matches request paths to typed route patterns, and builds links from the same patterns.

pub module

import ./src/path

pub type BadPath = path.BadPath
