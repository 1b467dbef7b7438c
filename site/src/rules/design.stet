// A design is a can as it's kept: a name and its parts, with no motion.
import json { Json }
import ./parts { Grams, Millimeters, Opening, Parts, Percent }

pub const longest_name = 16
pub type Name = Text where it.char_count() <= longest_name

pub data Design { name: Name, parts: Parts }
pub Design is Json

// A can that's saved comes back with the same name and exactly the same parts.
pub proof fn comes_back_the_same(saved: Design) {
  claim json.try_decode<Design>(json.encode(saved)) == saved
}

pub fn Design.title(self) -> Text { title_of(@name) }

pub fn title_of(name: Str) -> Text {
  if name.is_blank() { "Nameless" } else { name.trim() }
}

// These are tuned around a chord of C major, for when the shelf is turned over.
pub const first_herd: List<Design> = [
  built("Buttercup", 120, 10, 32, :round),
  built("Dolly", 130, 45, 14, :slot),
  built("Zorp", 50, 20, 6, :slit),
  built("Bramble", 175, 40, 18, :wide),
  built("Ambassador", 70, 70, 7, :round),
  built("Clover", 100, 15, 22, :oval),
]

fn built(name: Name, weight: Grams, leak: Percent, reed: Millimeters, opening: Opening) -> Design {
  Design { name, parts: Parts { weight, leak, reed, opening } }
}
