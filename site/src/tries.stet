// All that the page remembers of a save that got no answer.
//
// Each press is a `Try`. Until that has been answered, its form keeps it, so that pressing again
// makes the same call. Its tab stores what has to outlast the form, after Back or a reload: its
// subject, and its typing, which the page will then warn about.
//
// A form makes its call inside `as_tried`'s `send`, or inside the plain `send` if it draws nothing
// from the server's data. It needs nothing else from here, or from warnings.stet.
import calls { CallError }
import json
import ./warnings { Typing }

// A form only gives a `subject` if it will ask about that. Pressing again keeps `first_sent`.
data Try { typing: Typing, subject: Text?, first_sent: Moment }

// ## In the form

// A little under the 23 hours for which a call can be tried again (`stet doc WEB.lost`).
const max_doubt = 22h

// If a form repeats a call that got no answer, it's saved only once, and the person is told so. But
// a form that follows the server's data wouldn't make the same call, since even its own save has
// changed that data. So a form draws from `value`, which follows `latest` except from a press until
// that has been answered.
pub helper as_tried<T: Owned + Copy + Equal>(latest: T) {
  var held: T? = none
  var unanswered: Try? = none
  pub live value: T = @held else latest
  pub live is_in_doubt = @unanswered is not none

  // Whether this form's last try had this subject, and got no answer.
  pub fn would_repeat(subject: Str) -> Bool { @unanswered?.subject == subject }

  // Whether an earlier form's did, in this tab. No call of this form's can repeat that one.
  pub fn follows_unanswered(subject: Str) -> Bool { not @is_in_doubt and has_subject(subject) }

  pub fn send(entries: List<Text>, subject: Text? = none, call: fn() fails CallError) {
    first_sent = @unanswered?.first_sent else Clock.now()
    this_try = Try { typing: Typing(entries), subject, first_sent }
    if @is_in_doubt { @unanswered = this_try }
    store_subject(this_try)
    on_exit(() => if not @is_in_doubt { erase_subject(this_try) })
    if Clock.now() - first_sent > max_doubt {
      fail calls.invalid(
        "Your earlier try may have been saved, and it's too long ago to tell. Leave this form, and check before you enter it again."
      )
    }

    @held = @value
    await send_typing(this_try.typing, () => await call()) catch failure {
      // A later try that's only cut off, or signed out, says nothing of the first.
      is_refused = failure.kind is :invalid | :forbidden | :not_found
      if failure.kind is :uncertain or (@is_in_doubt and not is_refused) {
        @unanswered = this_try
      } else {
        follow_again()
      }

      fail failure
    }

    follow_again()
  }

  fn follow_again() {
    @held = none
    @unanswered = none
  }
}

// `entries` is the text of each field that `call` saves. A form that has a draft takes it from
// that. A named field only gives its value, which stands for its text.
pub fn send(entries: List<Text>, call: fn() fails CallError) {
  await send_typing(Typing(entries), () => await call())
}

// ## In the tab
//
// Each part is stored before the call, since the page may be reloaded while it waits.

// The tab has the typing of just its last unanswered try.
const typing_key = "unanswered typing"

// A save that has any of the same typing takes that try's place, and so ends its warnings too.
fn send_typing(typing: Typing, call: fn() fails CallError) {
  earlier = stored_typing()
  store_typing(typing)
  await call() catch failure {
    if failure.kind is not :uncertain { store_typing(earlier) }
    fail failure
  }

  is_retry = earlier is some(it) and it.overlaps(typing)
  store_typing(if is_retry { none } else { earlier })
  warnings.end_after_saving(typing, if is_retry { earlier } else { none })
}

// Another release may have stored it, and a save has to work whether or not it reads.
fn stored_typing() -> Typing? {
  json.decode<Typing>(try Storage.get(:session, typing_key)) catch _ { return none }
}

fn store_typing(typing: read Typing?) {
  _ = Storage.set(:session, typing_key, typing.map(it => json.encode(it)))
}

// It has every subject, until a try of that has been answered.
fn subject_key(subject: Str) -> Text { "unanswered {subject}" }

fn has_subject(subject: Str) -> Bool { Storage.get(:session, subject_key(subject)) is not none }

fn store_subject(it: Try) {
  _ = Storage.set(:session, subject_key(it.subject else return), "")
}

fn erase_subject(it: Try) {
  _ = Storage.set(:session, subject_key(it.subject else return), none)
}
