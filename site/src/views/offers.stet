// Offers the can or the tune that has come in a link. Nothing sounds, changes or is stored until a
// button is pressed.
import icons { Icon }
import widgets/dialog { Dialog }
import ../rules/design { Design }
import ../rules/track { Track }
import ../state/barn
import ../state/herd
import ../state/links
import ../state/newcomers
import ../state/play
import ../state/tunes
import ./cutaway { Portrait }
import ./duration { seconds }
import ./portraits { Cast }

pub view CanOffer() {
  if not links.has_can { return }
  <OfferDialog title="Special delivery">
    if links.offered_can is some(can) {
      <OfferedCan can={can}/>
    } else {
      <BrokenLink fault="This link's can was damaged on the way."/>
    }
  </OfferDialog>
}

pub view TuneOffer() {
  live offered_id = links.offered_tune.map(it => it.id())

  // The offer steps aside while its tune plays, so that the shelf can be seen.
  live is_on_stage = play.now_playing is some(billing) and billing.id == @offered_id

  if not links.has_tune or @is_on_stage { return }
  <OfferDialog title="A tune for you">
    if links.offered_tune is some(track) {
      <OfferedTune track={track}/>
    } else {
      <BrokenLink fault="This link's tune can't be read."/>
    }
  </OfferDialog>
}

view OfferDialog(title: Str, children: view()) {
  <Dialog aria-label={title} on.close={links.dismiss_offer()}>
    <div class="offer">
      <h2>{title}</h2>
      children()
    </div>
  </Dialog>
}

view BrokenLink(fault: Str) {
  <p>"{fault} Ask for the link again."</p>
  <button on.click={links.dismiss_offer()}>"Go to the shelf"</button>
}

view OfferedCan(can: Design) {
  fn accept() {
    newcomers.introduce(can)
    links.dismiss_offer()
  }

  <Portrait parts={can.parts}/>
  <p><b>{can.title()}</b>" would like {herd.chosen.title()}’s place on your shelf."</p>
  <small>{can.parts.summary()}</small>
  if herd.sends_to_barn(herd.chosen_spot, can) {
    if barn.standing.is_unavailable {
      <p>"This browser wouldn't open the barn, so {herd.chosen.title()} may not be kept."</p>
    } else {
      <p>"{herd.chosen.title()} will go to the barn."</p>
    }
  }
  <div class="buttons">
    <button on.click={links.dismiss_offer()}>"No thanks"</button>
    <button class="primary" autofocus on.click={accept()}>"Let it in"</button>
  </div>
}

view OfferedTune(track: Track) {
  fn keep() {
    tunes.keep_offered(track)
    links.dismiss_offer()
  }

  <p><b>{track.title()}</b>", {seconds(track.tune.ticks)} s"</p>
  <Cast designs={track.tune.designs}/>
  <div class="buttons">
    <button on.click={links.dismiss_offer()}>"No thanks"</button>
    <button on.click={keep()}>"Keep it"</button>
    <button class="primary" autofocus disabled={play.is_recording} on.click={play.start(track)}>
      <Icon name={icons.play}/>"Play it"
    </button>
  </div>
}
