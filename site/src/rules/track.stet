// A track is a tune as it's listed and sent, with a name.
import bytes
import fnv
import json { Json }
import ./design { Name, title_of }
import ./tune { Tune }

// `serial` is drawn at random, and tells apart two recordings that happen to be alike.
pub data Track { serial: u32, name: Name, tune: Tune }
pub Track is Json

pub fn Track.title(self) -> Text { title_of(@name) }

// A track is the same one whatever it's called.
pub fn Track.id(self) -> Text { "{@serial}-{fnv.hash_64(bytes.encode(@tune)).hex(16)}" }

pub fn free_name(titles: [Text]) -> Text {
  claim not titles.has(result)

  var number = 1
  while titles.has("Tune {number}") { number += 1 }
  "Tune {number}"
}

expect free_name([]) == "Tune 1"
expect free_name(["Tune 3", "Tune 1", "Tune 02", "Tune 1", "Moo"]) == "Tune 2"
