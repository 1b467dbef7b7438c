// Sends a can to a friend, in a link that holds its whole design.
import browser
import json
import router
import widgets/toasts
import ../rules/design { Design }

pub live has_delivery = router.query("can") is not none
pub live delivery = json.try_decode<Design>(router.query("can") else "")

pub fn dismiss_delivery() { router.replace("/") }

pub action copy_link(can: Design) {
  skip if running

  link = "{window.origin}{window.location.pathname}?can={json.encode(can).percent_encode()}"
  if await Clipboard.write(link) {
    toasts.show("Copied a link to {can.title()}.", kind: :success)
  } else {
    toasts.show("This browser wouldn't copy the link.", kind: :error)
  }
}
