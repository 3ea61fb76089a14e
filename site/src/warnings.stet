// Taking back a warning that something may not have been saved, once it has been.
//
// The page raises those by itself, as after Back or a reload, and they stay until they're dismissed
// (`stet doc WEB.typing`). They don't say which form they're about, so this goes by their screen
// and their text.
import calls { CallError }
import json { Json }
import notices { Notice }
import router

// What was in a form's fields, or is quoted from them.
data Typing { screen: Text, lines: List<Text> }

Typing is Json

// The tab's last save that got no answer. It's stored, since a warning about it follows a reload.
const unanswered_key = "unanswered typing"

// The screen on which each notice came up, by its id.
var screens = Map<Text, Text>()

task note_screens {
  restart on notices.all

  @screens = Map.of(notices.all, it => (it.id, @screens.get(it.id) else this_screen()))
}

// Makes a form's `call`, which saves the text in `entries`, and then ends the warnings about that.
pub fn saving(entries: List<Text>, call: fn() fails CallError) {
  sent = Typing { screen: this_screen(), lines: entries.flat_map(plain_lines) }
  stored = Storage.get(:session, unanswered_key)
  _ = Storage.set(:session, unanswered_key, json.encode(sent))
  await call() catch failure {
    if failure.kind is not :uncertain { _ = Storage.set(:session, unanswered_key, stored) }
    fail failure
  }

  retried = if read_typing(stored) is some(earlier) and earlier.overlaps(sent) {
    some(earlier)
  } else {
    none
  }

  _ = Storage.set(:session, unanswered_key, if retried is none { stored } else { none })
  for notice in notices.all.filter(it => is_settled(it, sent, retried)) { notice.choose(:dismiss) }
}

// `retried` is the unanswered save that this one takes the place of, if there is one.
fn is_settled(notice: Notice, saved: Typing, retried: Typing?) -> Bool {
  if notice.kind is not :text_removed | :unsaved_work | :uncertain { return false }
  if notice.quote.is_empty() { return retried is not none }
  screen = @screens.get(notice.id) else this_screen()
  quoted = Typing { screen, lines: plain_lines(notice.quote) }
  quoted.overlaps(saved) or (retried is some(earlier) and quoted.overlaps(earlier))
}

fn Typing.overlaps(self, other: Typing) -> Bool {
  @screen == other.screen and @lines.any(line => other.lines.has(line))
}

// Another release may have stored it, and the save has worked whether or not it reads.
fn read_typing(stored: Text?) -> Typing? {
  json.decode<Typing>(try stored) catch _ { return none }
}

fn this_screen() -> Text { router.segments().join("/") }

// Each number is spelled one way, so that 20,0 is the same as 20.
fn plain_lines(text: Str) -> List<Text> {
  text.lines().filter(line => not line.is_blank()).map(line => {
    if line.trim().replace(",", ".").to_float() is some(number) {
      "{number}"
    } else {
      Text(line.trim())
    }
  })
}
