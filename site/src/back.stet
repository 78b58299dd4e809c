// Back can wake this page as it was left, after a later visit in the same tab has played on. That
// visit has then changed the save, or removed it, and this page does as a reload would. If the save
// hasn't changed, this page has the latest move, even one that it couldn't save.
import ./link_question
import ./opening { resume_or_deal }
import ./play
import ./saving { saved_text }

pub fn catch_up_on_each_return() {
  loop {
    last_seen = saved_text()
    await Window.wait_for(["visibilitychange"])
    if not Window.is_visible() or saved_text() == last_seen { continue }
    later = resume_or_deal()
    if later == play.tonight { continue }

    // A question that's still open was about the game that this page had.
    link_question.withdraw()
    play.put_on_table(later)
  }
}
