// One race, and the rules for changing it. Other modules can't write its fields.
import server/store
import ./track { Track }

pub type Race { pub readonly track: Track }

pub Race is store.Row

pub fn Race.new(track: Track) -> Race { Race { track } }
