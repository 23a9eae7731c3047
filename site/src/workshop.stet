// The canyon and the rig that are on show. switching.stet opens them, editing.stet and
// building.stet change them, and steps.stet saves and undoes those changes.
import ./rules/delivery { Delivery }
import ./rules/design { Design }
import ./rules/levels { Level }
import ./rules/rig { Rig }
import ./saves

pub var level = saves.last_level()
pub var built = saves.rig_for(@level)

pub live design = Design(@level.name, @level.canyon)
pub live is_farmers_rig = @level.farmer()?.solution == @built

// How the delivery will end, with the rig as it stands.
pub live outcome = Delivery(@level.canyon, @built).finished()

tested claim @level.canyon.allows(@built)
tested claim @design.fault() is none

// Neither of these saves anything, or ends the replay.
pub fn show_level(take next: Level) { @level = next }
pub fn show_rig(take next: Rig) { @built = next }
