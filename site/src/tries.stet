// Pressing again, after a save that got no answer.
import calls { CallError }
import ./warnings

// A little under the 23 hours for which a call can be tried again (`stet doc WEB.lost`).
const max_doubt = 22h

// If a form repeats a call that got no answer, it's saved only once, and the person is told so. But
// a form that follows the server's data wouldn't make the same call, since even its own save has
// changed that data. So a form draws from `value`, which follows `latest` except from a press until
// that has been answered, and makes its call inside `send`.
pub helper as_tried<T: Owned + Copy + Equal>(latest: T) {
  var held: T? = none
  var doubted_since: Moment? = none
  pub live value: T = @held else latest
  pub live is_in_doubt = @doubted_since is not none

  // `entries` is the text in the form's fields.
  pub fn send(entries: List<Text>, call: fn() fails CallError) {
    first_try = @doubted_since else Clock.now()
    if Clock.now() - first_try > max_doubt {
      fail calls.invalid(
        "Your earlier try may have been saved, and it's too long ago to tell. Leave this form, and check before you enter it again."
      )
    }

    @held = @value
    await warnings.saving(entries, () => await call()) catch failure {
      // A later try that's only cut off, or signed out, says nothing of the first.
      is_refused = failure.kind is :invalid | :forbidden | :not_found
      if failure.kind is :uncertain or (@is_in_doubt and not is_refused) {
        @doubted_since = first_try
      } else {
        follow_again()
      }

      fail failure
    }

    follow_again()
  }

  fn follow_again() {
    @held = none
    @doubted_since = none
  }
}
