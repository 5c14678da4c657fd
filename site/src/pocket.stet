// What the page keeps about the round in local storage. That's written at once, but it can be full
// or lose a minute in a crash, so nothing here has to succeed.
import json
import ./stroke { Stroke }

// Earlier versions of the page kept the whole round under this key.
pub const old_key = "round"

pub fn remove_old_save() { put(old_key, none) }

// If there's no room for the copy, it stays where it is.
pub fn put_old_save_aside() {
  text = Storage.get(:local, old_key) else return
  if put("round.unread", text) { remove_old_save() }
}

// When the cards can't be reached, this tells a player who has a round from one who hasn't.
pub fn has_cards() -> Bool { Storage.get(:local, "has_cards") is not none }

pub fn note_cards() { put("has_cards", "true") }

// A card takes a moment to write, and a reload in that moment mustn't take a stroke back.
pub fn last_stroke() -> Stroke? {
  json.try_decode<Stroke>(try Storage.get(:local, "last_stroke"))
}

pub fn note_stroke(stroke: Stroke) { put("last_stroke", json.encode(stroke)) }

pub fn forget_stroke() { put("last_stroke", none) }

fn put(key: Str, text: Str?) -> ignorable Bool { Storage.set(:local, key, text) }
