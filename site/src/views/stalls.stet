// The barn's list of saved cans.
import icons { Icon }
import ../state/barn { Stall }
import ../state/herd
import ../state/newcomers
import ../state/play
import ./list_notes { ListNotes }
import ./portraits { Portraits }

pub view Barn() {
  <section class="panel barn" aria-label="The barn" tabindex="-1">
    <hgroup>
      <h2>"The barn"</h2>
      if not barn.stalls.is_empty() {
        <small>"Pick one to take {herd.chosen.title()}’s place."</small>
      }
      <ListNotes standing={barn.standing} list="the barn" one="saved can" many="saved cans">
        "The cans that you save will live here."
      </ListNotes>
    </hgroup>
    <ul>
      for stall in barn.stalls { <Saved stall={stall}/> }
    </ul>
  </section>
}

view Saved(stall: Stall) {
  can = stall.can

  <li>
    <button
      class="plain stall"
      aria-label="Put {can.title()} on the shelf"
      disabled={play.is_playing}
      on.click={newcomers.introduce(can)}
    >
      <Portraits designs={[can]}/>
      <b>{can.title()}</b>
      <small>{can.parts.summary()}</small>
    </button>
    <button class="icon ghost" aria-label="Remove {can.title()}" on.click={barn.remove(stall)}>
      <Icon name={icons.x}/>
    </button>
  </li>
}
