// What the browser remembers between visits.
import json { Json }
import storage
import ./rules/life { Seasons }

const first_seed = 7

// The seed gives the island, and the last season says where the caterpillar lies frozen.
pub data Checkpoint { seed: u32 = first_seed, seasons: Seasons = [] }
pub Checkpoint is Json

live saved = storage.slot("checkpoint", Checkpoint {})
live record = storage.slot("most leaves", 0)

// The most leaves that any moth has eaten.
pub live best = @record.value

pub fn load() -> Checkpoint { @saved.value }
pub fn save(checkpoint: Checkpoint) { @saved.set(checkpoint) }
pub fn record_moth(leaves: Int) { @record.change(it => it = max(it, leaves)) }
