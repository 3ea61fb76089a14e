// Taking back a warning that something may not have been saved, once it has been.
//
// The page raises those by itself, as after Back or a reload, and they stay until they're dismissed
// (`stet doc WEB.typing`). They don't say which form they're about, so this goes by their screen
// and their text.
import json { Json }
import notices { Notice }
import router

// What was in a form's fields, or is quoted from them.
pub type Typing { screen: Text, lines: List<Text> }

pub Typing is Json

pub fn Typing.new(entries: [Text]) -> Typing {
  Typing { screen: this_screen(), lines: entries.flat_map(plain_lines) }
}

pub fn Typing.overlaps(self, other: Typing) -> Bool {
  @screen == other.screen and @lines.any(line => other.lines.has(line))
}

// The screen on which each notice came up, by its id.
var screens = Map<Text, Text>()

task note_screens {
  restart on notices.all

  @screens = Map.of(notices.all, it => (it.id, @screens.get(it.id) else this_screen()))
}

// `retried` is the unanswered try that this save takes the place of, if there is one.
pub fn end_after_saving(saved: Typing, retried: Typing?) {
  for notice in notices.all.filter(it => is_settled(it, saved, retried)) { notice.choose(:dismiss) }
}

fn is_settled(notice: Notice, saved: Typing, retried: Typing?) -> Bool {
  if notice.kind is not :text_removed | :unsaved_work | :uncertain { return false }
  if notice.quote.is_empty() { return retried is not none }
  screen = @screens.get(notice.id) else this_screen()
  quoted = Typing { screen, lines: plain_lines(notice.quote) }
  quoted.overlaps(saved) or (retried is some(earlier) and quoted.overlaps(earlier))
}

fn this_screen() -> Text { router.segments().join("/") }

// Each number is spelled one way, so that 20,0 is the same as 20.
fn plain_lines(text: Str) -> List<Text> {
  text.lines().filter(line => not line.is_blank()).map(line => {
    if line.trim().replace(",", ".").to_float() is some(number) {
      "{number}"
    } else {
      Text(line.trim())
    }
  })
}
