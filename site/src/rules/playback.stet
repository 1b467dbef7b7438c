// How far a tune has been played.
import ./scene { Scene }
import ./tune { Tune, scene_after }

pub type Playback {
  pub readonly tune: Tune,
  pub readonly ticks: Int = 0,
  cues_made: Int = 0,
  pub is_paused: Bool = false,
}
  // The cues that have been made are just those of the ticks that have passed.
  claim @ticks >= 0 and 0 <= @cues_made <= @tune.cues.size
  claim @cues_made == 0 or @tune.cues[@cues_made - 1].tick < @ticks
  claim @cues_made == @tune.cues.size or @tune.cues[@cues_made].tick >= @ticks

pub fn Playback.new(take tune: Tune) -> Playback { Playback { tune } }

pub fn Playback.is_over(self) -> Bool { @ticks >= @tune.ticks }

pub spec fn Playback.has_reached(self, scene: Scene) -> Bool {
  identical(some(scene), scene_after(@tune.designs, @tune.cues[..@cues_made], @ticks))
}

pub fn Playback.tick(edit self, edit scene: Scene) {
  proved require @has_reached(scene)
  claim @has_reached(scene)
  claim @ticks == old @ticks + 1 and identical(@tune, old @tune)

  while @cues_made < @tune.cues.size and @tune.cues[@cues_made].tick == @ticks {
    invariant identical(@tune, old @tune) and @ticks == old @ticks
    invariant 0 <= @cues_made <= @tune.cues.size
    invariant @cues_made == 0 or @tune.cues[@cues_made - 1].tick <= @ticks
    invariant @cues_made == @tune.cues.size or @tune.cues[@cues_made].tick >= @ticks
    invariant identical(some(scene), scene_after(@tune.designs, @tune.cues[..@cues_made], @ticks))

    prove @tune.cues[..@cues_made + 1][..@cues_made] == @tune.cues[..@cues_made]
    scene.make(@tune.cues[@cues_made].move)
    @cues_made += 1
  }

  scene.tick()
  @ticks += 1
}

pub fn Playback.rewind(edit self) {
  @ticks = 0
  @cues_made = 0
}
