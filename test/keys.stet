// Keys that both the tests in src/ and the scripts here type.

// Finds the paper with this id, and picks it, or drops it if it's picked.
pub fn toggle_pick(id: Str) -> Text { "/{id}\r " }

// Picks two papers by their ids. Neither may be picked already.
pub fn pick(a: Str, b: Str) -> Text { toggle_pick(a) + toggle_pick(b) }
