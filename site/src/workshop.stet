// The level that's open, and what the player has built there.
import ./rules/levels { levels }

pub var level_index = 0
pub live level = levels[@level_index]

pub fn open_level(index: Int) { @level_index = index }
