// A track is a tune as it's listed and sent, with a name.
import bytes { Bytes }
import codec
import fnv
import json { Json }
import ./design { Name, title_of }
import ./tune { Tune }

// `serial` is drawn at random, and tells apart two recordings that happen to be alike.
pub data Track { serial: u32, name: Name, tune: Tune }
pub Track is Json, Bytes

pub fn Track.title(self) -> Text { title_of(@name) }

// A track is the same one whatever it's called.
pub fn Track.id(self) -> Text { "{@serial}-{fnv.hash_64(bytes.encode(@tune)).hex(16)}" }

// The text that stands for a track in a link.
pub fn Track.code(self) -> Text { codec.base64_with(bytes.encode(self), codec.base64_url_safe) }

pub fn from_code(code: Str) -> Track? {
  bytes.try_decode<Track>(try codec.from_base64_exact(code, codec.base64_url_safe))
}

// A track comes back exactly, from a link or from storage.
pub proof fn comes_back_the_same(sent: Track) {
  claim from_code(sent.code()) == sent
  claim json.try_decode<Track>(json.encode(sent)) == sent
}

pub fn free_name(titles: [Text]) -> Text {
  claim not titles.has(result)

  var number = 1
  while titles.has("Tune {number}") { number += 1 }
  "Tune {number}"
}

expect free_name([]) == "Tune 1"
expect free_name(["Tune 3", "Tune 1", "Tune 02", "Tune 1", "Moo"]) == "Tune 2"
