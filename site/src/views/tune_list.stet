// The list of tunes.
import icons { Icon }
import ../rules/design { longest_name }
import ../state/herd
import ../state/links
import ../state/play
import ../state/tunes { Row }
import ./duration { seconds }
import ./list_notes { ListNotes }
import ./portraits { Cast }

pub view TuneList() {
  <section class="panel tunes" aria-label="Tunes" tabindex="-1">
    <hgroup>
      <h2>"Tunes"</h2>
      <ListNotes standing={tunes.standing} list="the list" one="tune" many="tunes">
        "The tunes that you record will be here."
      </ListNotes>
    </hgroup>
    <ul>
      for row in tunes.rows { <Listed row={row}/> }
    </ul>
  </section>
}

view Listed(row: Row) {
  title = row.track.title()

  <li>
    <div class="heading">
      <input
        aria-label="Tune’s name"
        placeholder="Nameless"
        autocomplete="off"
        maxlength={longest_name}
        value={row.track.name}
        on.input={tunes.rename(row.id, value)}
      />
      <span class="length number">"{seconds(row.track.tune.ticks)} s"</span>
      <button class="icon ghost" aria-label="Remove {title}" on.click={tunes.remove(row.id)}>
        <Icon name={icons.x}/>
      </button>
    </div>
    <Cast designs={row.track.tune.designs}/>
    if row.is_refused {
      <small class="refused">"Not kept, so it goes when you reload."</small>
    }
    <div class="buttons">
      <button
        aria-label="Play {title}"
        disabled={play.is_recording}
        on.click={
          play.start(row.track)
          Window.focus("stop")
        }
      >
        <Icon name={icons.play}/>"Play"
      </button>
      <button
        aria-label="Use its cans, from {title}"
        disabled={play.is_playing}
        on.click={herd.swap_in_all(row.track.tune.designs)}
      >
        "Use its cans"
      </button>
      <button aria-label="Copy link to {title}" on.click={links.copy_tune_link(row.track)}>
        <Icon name={icons.link}/>"Copy link"
      </button>
    </div>
  </li>
}
