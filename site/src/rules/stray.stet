// Makes up a can at random.
import random { Rng }
import ./design { Design, Name }
import ./parts { Creature, Opening, Parts }
import ./trial { try_flip }
import ./works { ticks_per_second }

table names_for(creature: Creature) -> List<Name> {
  :cow     => ["Marigold", "Big Agnes", "Foghorn", "Duchess", "Angus", "Primrose", "Moolissa", "Brie"]
  :lamb    => ["Woolliam", "Baabara", "Pip", "Thistle", "Mittens", "Eunice", "Cardigan", "Nibbles"]
  :visitor => ["Glorp", "Xeep", "Captain Vim", "Nebula", "Blip", "Quux", "Not a Cow", "Kevin"]
}

// It keeps trying parts until it has some that call for at least half a second.
pub fn from_seed(seed: Int) -> Design {
  var dice = random.new(seed)
  loop {
    found = any_parts(edit dice)
    if try_flip(found).sounding_ticks < ticks_per_second / 2 { continue }
    names = names_for(found.creature())
    return Design { name: names[dice.below(names.size)], parts: found }
  }
}

fn any_parts(edit dice: Rng) -> Parts {
  Parts {
    weight: dice.between(40, 200),
    leak: dice.between(0, 80),
    // Short reeds are favored, or nearly every stray would be a cow.
    reed: (4.0 * F64(10).pow(dice.float())).round().to_int_clamped(4, 40),
    opening: Opening.all[dice.below(Opening.all.size)],
  }
}

test "every stray has something to say" (seed: Int) {
  expect not try_flip(from_seed(seed).parts).spelling.is_empty()
}

expect Set.of(List.filled_by(20, seed => from_seed(seed).parts.creature())).size == 3
