// What's remembered from one visit to the next.
import json { Json }
import storage
import ./rules/deal { Level }

pub type Stars = Int where 0 <= it <= 3

data Profile {
  best: Map<Text, Stars> = Map(),
  wants_helper: Bool = true,
  wants_sound: Bool = true,
  knows_rules: Bool = false,
}

Profile is Json

live store = storage.slot("profile", Profile {})

pub live wants_helper = @store.value.wants_helper
pub live wants_sound = @store.value.wants_sound
pub live knows_rules = @store.value.knows_rules

// The most stars that a round at this level has earned.
pub fn best(level: Level) -> Stars { @store.value.best.get(level.name) else 0 }

pub fn first_unbeaten() -> Level { Level.all.first_where(level => best(level) == 0) else :night }

pub fn record(level: Level, stars: Stars) {
  @store.change(it => it.best[level.name] = max(stars, it.best.get(level.name) else 0))
}

pub fn set_wants_helper(is_on: Bool) { @store.change(it => it.wants_helper = is_on) }

pub fn set_wants_sound(is_on: Bool) { @store.change(it => it.wants_sound = is_on) }

pub fn note_rules_read() { @store.change(it => it.knows_rules = true) }
