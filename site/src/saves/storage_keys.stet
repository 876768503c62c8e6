// Everything that the game saves in the browser. Each value is JSON in local storage, unless its
// comment says otherwise. Players have these already, so formats.tests writes each one out.
//
// A puzzle's key is its title if it's one of the twelve, and otherwise spells out its design.

// A `Progress`, which has each puzzle's best score by its key. See scores.stet.
pub const scores = "twins-out-of-step"

// The moves of each puzzle's unfinished attempt, by its key. See attempts.stet.
pub const attempts = "twins-out-of-step-attempts"

// The key of the puzzle that was last opened, in any tab. See last_opened.stet.
pub const last_opened = "twins-out-of-step-opened"

// Each link of My puzzles is saved under this and its code. The value is its place in the list.
pub const link_prefix = "twins-out-of-step-made/"

// The links that have no key of their own. See links.stet, for both.
pub const other_links = "twins-out-of-step-made"

// The workshop's `Draft`. See workshop/bench.stet.
pub const draft = "twins-out-of-step-draft"

// Whether a tab is in the workshop. It's in session storage, so each tab has its own.
pub const is_in_workshop = "twins-out-of-step-workshop"

// Whether the sound is on. See sound.stet.
pub const sound = "twins-out-of-step-sound"

// Earlier versions saved two things in other places, which are still read but never added to. The
// code calls both `legacy`.
// - The last opened puzzle was the field "last_opened" of `scores`.
// - My puzzles was one list, in the field "codes" of `other_links`.
