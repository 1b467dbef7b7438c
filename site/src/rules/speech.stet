// Spells out what a can is saying, from the same tones that are played.
import ./parts { Opening }
import ./voice { Tone }
import ./works { ticks_per_second }

const most_syllables = 6
const ticks_per_letter = 60
const longest_vowel = 9

// A visitor has a consonant for each note of its greeting.
const visitor_consonants = ["z", "bl", "n", "v", "kl", "r"]

data Syllable { consonant: Text, opening: Opening, ticks: Int = 0 }

pub type Speech { syllables: List<Syllable> = [], quiet_ticks: Int = 0 }

pub fn Speech.new() -> Speech { Speech {} }

pub fn Speech.is_empty(self) -> Bool { @syllables.is_empty() }

// Takes one tick's tone. What was said is forgotten after a second of silence.
pub fn Speech.hear(edit self, heard: Tone?, opening: Opening) {
  tone = heard else {
    @quiet_ticks = min(@quiet_ticks + 1, ticks_per_second)
    if @quiet_ticks == ticks_per_second { @syllables.clear() }
    return
  }

  consonant = consonant_of(tone)
  if @quiet_ticks > 0 or @syllables.last()?.consonant != consonant {
    @syllables.push(Syllable { consonant, opening })
    if @syllables.size > most_syllables { _ = @syllables.remove(0) }
  }

  edit latest = @syllables[@syllables.size - 1]
  latest.ticks += 1
  latest.opening = opening
  @quiet_ticks = 0
}

pub fn Speech.spelling(self) -> Text {
  word = @syllables.map(it => it.spelling()).join("-")
  if word.is_empty() { word } else { word[..1].upper_ascii() + word[1..] }
}

fn consonant_of(tone: Tone) -> Text {
  match tone.creature {
    :cow => "m"
    :lamb => "b"
    :visitor => visitor_consonants[tone.note]
  }
}

// A vowel is drawn out by repeating its first letter, as in "baaah".
fn Syllable.spelling(self) -> Text {
  vowel = @opening.vowel
  length = min(@ticks / ticks_per_letter, longest_vowel)
  if length == 0 { return @consonant + vowel[..1] }
  @consonant + vowel[..1].repeat(length) + vowel[1..]
}
