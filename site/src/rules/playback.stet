// How far a tune has been played, and how to get to any other time in it.
import ./scene { Scene }
import ./tune { Tune, scene_after }
import ./works { ticks_per_second }

data Position { ticks: Int = 0, cues_made: Int = 0 }

// The cues that have been made are just those of the ticks that have passed.
spec fn Position.is_in(self, tune: Tune) -> Bool {
  @ticks >= 0
    and 0 <= @cues_made <= tune.cues.size
    and (@cues_made == 0 or tune.cues[@cues_made - 1].tick < @ticks)
    and (@cues_made == tune.cues.size or tune.cues[@cues_made].tick >= @ticks)
}

spec fn Position.shows(self, tune: Tune, scene: Scene) -> Bool {
  @is_in(tune)
    and identical(some(scene), scene_after(tune.designs, tune.cues[..@cues_made], @ticks))
}

fn Position.tick(edit self, tune: Tune, edit scene: Scene) {
  proved require @shows(tune, scene)
  claim @shows(tune, scene) and @ticks == old @ticks + 1

  while @cues_made < tune.cues.size and tune.cues[@cues_made].tick == @ticks {
    invariant @cues_made == 0 or tune.cues[@cues_made - 1].tick <= @ticks
    invariant @cues_made == tune.cues.size or tune.cues[@cues_made].tick >= @ticks
    invariant identical(some(scene), scene_after(tune.designs, tune.cues[..@cues_made], @ticks))

    scene.make(tune.cues[@cues_made].move)
    @cues_made += 1
  }

  scene.tick()
  @ticks += 1
}

// Motion can't be run backward, and playing a whole minute again is too slow to follow a finger. So
// there's a bookmark at each second, and going to a time only plays from the one before it.
data Bookmark { position: Position = Position {}, scene: Scene }

fn Bookmark.played_to(take self, tune: Tune, ticks: Int) -> Bookmark {
  proved require @position.shows(tune, @scene) and @position.ticks <= ticks
  claim result.position.shows(tune, result.scene) and result.position.ticks == ticks

  while @position.ticks < ticks { @position.tick(tune, edit @scene) }

  self
}

pub type Playback {
  pub readonly tune: Tune,
  position: Position = Position {},
  bookmarks: List<Bookmark>,
  pub is_paused: Bool = false,
  // A hand is on the bar.
  pub is_held: Bool = false,
}
  claim @position.is_in(@tune) and @bookmarks.size > 0
  // No bookmark is ever out of date.
  claim every second, mark in @bookmarks {
    mark.position.ticks == second * ticks_per_second and mark.position.shows(@tune, mark.scene)
  }

pub fn Playback.new(take tune: Tune) -> Playback {
  start = Bookmark { scene: Scene { designs: tune.designs } }
  Playback { tune, bookmarks: [start] }
}

pub fn Playback.ticks(self) -> Int { @position.ticks }

pub fn Playback.is_over(self) -> Bool { @ticks() >= @tune.ticks }

pub spec fn Playback.has_reached(self, scene: Scene) -> Bool { @position.shows(@tune, scene) }

pub fn Playback.tick(edit self, edit scene: Scene) {
  proved require @has_reached(scene)
  claim @has_reached(scene)
  claim @ticks() == old @ticks() + 1 and identical(@tune, old @tune)

  @position.tick(@tune, edit scene)
}

pub fn Playback.rewind(edit self) { @position = Position {} }

pub fn Playback.lacks_bookmarks(self) -> Bool { @bookmarks.size * ticks_per_second <= @tune.ticks }

pub fn Playback.add_bookmark(edit self) {
  count = @bookmarks.size
  @bookmarks.push(@bookmarks[count - 1].played_to(@tune, count * ticks_per_second))
}

// Returns the scene at that time.
pub fn Playback.go_to(edit self, ticks: Int) -> Scene {
  require 0 <= ticks <= @tune.ticks
  claim @ticks() == ticks and @has_reached(result)
  claim identical(@tune, old @tune) and @is_paused == old @is_paused and @is_held == old @is_held

  second = ticks / ticks_per_second
  while @bookmarks.size <= second { @add_bookmark() }
  Bookmark { position, scene } = @bookmarks[second].played_to(@tune, ticks)
  @position = position
  scene
}
