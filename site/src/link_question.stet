// A link asks before it replaces a game under way.
import router
import widgets/dialog
import widgets/toasts
import ./link
import ./night { Night }
import ./opening { deal_link }
import ./play
import ./words

// A link is used up as soon as it's read, so that a reload carries on with the game on the table.
pub fn follow_link() {
  name = router.query("net") else return
  router.replace("/")
  named = link.parse(name) else {
    toasts.show("That link doesn't name a net, so it was ignored.")
    return
  }

  // Otherwise opening.stet has dealt the link's net already.
  if play.tonight.is_under_way() { offer_link(deal_link(named)) }
}

action offer_link(linked: Night) {
  skip if running

  is_agreed = await dialog.confirm(
    "Open this link?",
    detail: words.giving_up,
    accept: "Open the link",
    decline: "Keep my game",
    is_destructive: true,
  )
  if is_agreed { play.start(linked) }
}

pub fn withdraw() { offer_link.stop() }
