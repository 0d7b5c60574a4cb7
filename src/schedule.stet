// The live events that are on air. Staff list them, so a player can't call just anything live.
import server/store

pub type Title = Text where not it.is_blank() and it.size <= 200

// An event has no planned end, so extra time and penalties can't outlast it.
pub data LiveEvent { title: Title, started_at: Moment }

// By id. An event's row is removed when it ends.
pub type Schedule = store.Table<Text, LiveEvent>
