// Stops a person once if someone else has changed what they're deciding on.
//
// `calls.deciding_on` won't do here. It takes whatever arrives with the answer to a save for the
// person's own change, and after a dropped network or a sign-in that can be a colleague's count.
import calls { CallError, Seen }
import ../../src/news { News }

// Pass `seen` to the mutation, and its failure to `pass_on`. After a colleague's change, `seen`
// stays as it was, so the server refuses it. Until a button `is_offered`, no change counts.
pub helper deciding_on<T: Owned + Copy + Equal>(shown: T, news: News, is_offered: Bool = true) {
  var known = shown
  var known_news = news
  var was_offered = is_offered
  var was_stopped = false

  task keep_up {
    restart on shown, news, is_offered, @was_stopped

    is_changed_by_others = shown != @known and news != @known_news
    if not is_changed_by_others or not @was_offered or @was_stopped {
      (@known, @known_news) = (shown, news)
    }

    (@was_offered, @was_stopped) = (@was_offered or is_offered, false)
  }

  // allow(unchecked-edit): `known` follows only the changes that were the person's own.
  pub live seen = Seen.of(@known)

  // A refusal comes with the new count, so their next press goes by that.
  pub fn pass_on(failure: CallError) -> never {
    if failure.code == "changed_elsewhere" { @was_stopped = true }
    fail failure
  }
}
