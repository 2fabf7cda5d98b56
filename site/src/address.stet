// The page's address. It always names the envelope, so that it can be shared and Back works.
// Everything goes to another envelope by changing it, and session.stet follows.
import router
import ./archive
import ./rules/puzzle { Level, Puzzle }

// This is none if the address is bare or broken.
pub live puzzle = Puzzle.from_code(router.query("envelope") else "")

pub fn link_to(puzzle: Puzzle) -> Href { "?envelope={puzzle.code()}" }

pub fn go_to(puzzle: Puzzle) { router.push(link_to(puzzle)) }

pub fn go_to_level(level: Level) { go_to(archive.latest_at(level)) }

// Names this envelope in place of the address that's there, so that Back passes over that one.
pub fn correct_to(puzzle: Puzzle) { router.replace(link_to(puzzle)) }
