import test_tabs { open_tab }
import ./helpers/samples { farmers_rig }
import ./rules/canyon { Canyon }
import ./rules/levels { first_crossing, half_and_half, thin_shells }

test "each landing has one note, for what the egg met" {
  level = half_and_half
  var delivery = Delivery(level.canyon, farmers_rig(level))
  delivery.run_until(200)
  expect notes_since(delivery, 0) == [:resting] and notes_since(delivery, 160).is_empty()
  expect notes_since(delivery.finished(), 0)[..3] == [:resting, :tight, :safe]
  expect notes_since(Delivery(level.canyon, level.start).finished(), 0) == [Note.crack; 12]
}

test "a landing sounds like a crack only if it's over the limit" {
  landing = Delivery(thin_shells.canyon, farmers_rig(thin_shells)).finished().eggs[0].landings[1]
  expect note_for(landing, landing.jolt()) == :slack
  expect note_for(landing, landing.jolt() - 1) == :crack
}

test "a speckled egg's crack is heard, though the others survive that landing" {
  land = Canyon { ..first_crossing.canyon, limit: 23, speckled_egg: 5 }
  notes = notes_since(Delivery(land, farmers_rig(first_crossing)).finished(), 0)
  expect notes.count(note => note == :crack) == 1 and notes.count(note => note == :safe) == 11
}

test "the sound stays off after a reload" with test_tabs {
  tab = open_tab("/")
  tab.click("Turn the sound off")
  tab.reload()
  expect tab.is_visible("Turn the sound on")
}
