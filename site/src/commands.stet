// The visitor's commands wait here for the next frame.
import ./game { Command }

var given: List<Command> = []

pub fn give(command: Command) { @given.push(command) }

// Those that have been given since the last frame, oldest first.
pub fn take_given() -> List<Command> { @given.take() }
