// Stops a person once if someone else has changed what they're deciding on.
//
// `calls.deciding_on` won't do here. It takes whatever arrives with the answer to a save for the
// person's own change, and after a dropped network or a sign-in that can be a colleague's count.
import calls { CallError, Seen }
import ../../src/news { News }

// What a screen showed, and the news that came with it.
data Sight<T> { shown: T, news: News }

type Stage =
  | not_offered  // There's been no button yet, so the person can't have decided anything.
  | deciding     // A colleague's change now has to stop them.
  | stopped      // They've just been told of one, and the refusal came with the new count.

// `noticed` is what the person is taken to have seen. It follows the screen, except that a
// colleague's change leaves it behind, until the server has refused it once for being out of date.
pub helper deciding_on<T: Owned + Copy + Equal>(shown: T, news: News, is_offered: Bool = true) {
  var noticed = Sight { shown, news }
  var stage: Stage = if is_offered { :deciding } else { :not_offered }

  task keep_up {
    restart on shown, news, is_offered, @stage

    is_changed_by_others = shown != @noticed.shown and news != @noticed.news
    if @stage is not :deciding or not is_changed_by_others { @noticed = Sight { shown, news } }
    if is_offered or @stage is :stopped { @stage = :deciding }
  }

  // Makes the job's call. This is the only way to get a `Seen`, so no job can miss its refusal and
  // stay stopped. A closure can't use `form`, so a form passes that to a function which calls this.
  pub fn send(call: fn(Seen<T>) fails CallError) {
    // allow(unchecked-edit): `noticed` follows only the changes that were the person's own.
    await call(Seen.of(@noticed.shown)) catch failure {
      if failure.code == "changed_elsewhere" { @stage = :stopped }
      fail failure
    }
  }
}
