// Greets a can that has come in a link. Nothing on the shelf changes until it's let in.
import widgets/dialog { Dialog }
import ../rules/design { Design }
import ../state/barn
import ../state/herd
import ../state/links
import ../state/play
import ./cutaway { Portrait }

pub view Delivery() {
  if not links.has_delivery { return }
  <Dialog aria-label="Special delivery" on.close={links.dismiss_delivery()}>
    <div class="delivery">
      <h2>"Special delivery"</h2>
      if links.delivery is some(can) {
        <Offer can={can}/>
      } else {
        <p>"This link's can was damaged on the way. Ask for the link again."</p>
        <button on.click={links.dismiss_delivery()}>"Go to the shelf"</button>
      }
    </div>
  </Dialog>
}

view Offer(can: Design) {
  fn accept() {
    play.introduce(can)
    links.dismiss_delivery()
  }

  <Portrait parts={can.parts}/>
  <p><b>{can.title()}</b>" would like {herd.chosen.title()}’s place on your shelf."</p>
  <small>{can.parts.summary()}</small>
  if herd.sends_to_barn(herd.chosen_spot, can) {
    if barn.standing.is_unavailable {
      <p>"This browser wouldn't open the barn, so {herd.chosen.title()} may not be kept."</p>
    } else {
      <p>"{herd.chosen.title()} will go to the barn."</p>
    }
  }
  <div class="buttons">
    <button on.click={links.dismiss_delivery()}>"No thanks"</button>
    <button class="primary" autofocus on.click={accept()}>"Let it in"</button>
  </div>
}
