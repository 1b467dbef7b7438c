// Offers a tune that has come in a link. Nothing sounds or is stored until a button is pressed.
import icons { Icon }
import widgets/dialog { Dialog }
import ../rules/track { Track }
import ../state/links
import ../state/play
import ../state/tunes
import ./tune_list { Cast, seconds }

pub view TuneOffer() {
  live offered_id = links.offered_tune.map(it => it.id())

  // The offer steps aside while its tune plays, so that the shelf can be seen.
  live is_on_stage = play.now_playing is some(billing) and billing.id == @offered_id

  if not links.has_tune or @is_on_stage { return }
  <Dialog aria-label="A tune for you" on.close={links.dismiss_delivery()}>
    <div class="delivery">
      <h2>"A tune for you"</h2>
      if links.offered_tune is some(track) {
        <Offer track={track}/>
      } else {
        <p>"This link's tune can't be read. Ask for the link again."</p>
        <button on.click={links.dismiss_delivery()}>"Go to the shelf"</button>
      }
    </div>
  </Dialog>
}

view Offer(track: Track) {
  fn keep() {
    tunes.keep_gift(track)
    links.dismiss_delivery()
  }

  <p><b>{track.title()}</b>", {seconds(track.tune.ticks)} s"</p>
  <Cast designs={track.tune.designs}/>
  <div class="buttons">
    <button on.click={links.dismiss_delivery()}>"No thanks"</button>
    <button on.click={keep()}>"Keep it"</button>
    <button class="primary" autofocus disabled={play.is_recording} on.click={play.start(track)}>
      <Icon name={icons.play}/>"Play it"
    </button>
  </div>
}
