// Sends a can or a tune to a friend, in a link that holds all of it. What comes in a link is
// offered, and the friend can take it or dismiss it.
import browser
import json
import router
import widgets/toasts
import ../rules/design { Design }
import ../rules/track { Track, from_code }

pub live has_can = router.query("can") is not none
pub live offered_can = json.try_decode<Design>(router.query("can") else "")

// A tune goes after the link's #, which isn't sent to the host, so no host's limit applies.
const tune_prefix = "tune="

// A link can be cut short even inside its prefix.
pub live has_tune = router.fragment().starts_with(tune_prefix)
  or (not router.fragment().is_empty() and tune_prefix.starts_with(router.fragment()))

pub live offered_tune = from_code(router.fragment().strip_prefix(tune_prefix) else "")

// An offer shows for as long as the address holds its can or its tune.
pub fn dismiss_offer() { router.replace("/") }

pub action copy_can_link(can: Design) {
  skip if running

  await copy_address("?can={json.encode(can).percent_encode()}", can.title())
}

pub action copy_tune_link(track: Track) {
  skip if running

  await copy_address("#{tune_prefix}{track.code()}", track.title())
}

fn copy_address(ending: Text, title: Text) {
  if await Clipboard.write("{window.origin}{window.location.pathname}{ending}") {
    toasts.show("Copied a link to {title}.", kind: :success)
  } else {
    toasts.show("This browser wouldn't copy the link.", kind: :error)
  }
}
