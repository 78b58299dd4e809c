// Which game the page opens on: the one that's saved, the one that a link names, or a fresh one.
import router
import ./link { Link }
import ./night { Night, any_number, deal }
import ./saving { resume }

pub fn first_night() -> Night {
  // Whatever the address says, the page opens on a saved game that's under way.
  claim resume called
  claim every resume() returned saved {
    if saved is some(kept) and kept.is_under_way() { result == kept }
  }

  named = link.parse(router.query("net") else "") else return resume_or_deal()
  if resume() is some(kept) and kept.is_under_way() { kept } else { deal_link(named) }
}

pub fn resume_or_deal() -> Night { resume() else deal(:net, any_number(), false) }

pub fn deal_link(named: Link) -> Night { deal(named.level, named.number, named.has_trapper) }
