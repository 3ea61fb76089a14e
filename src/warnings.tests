// Reading what the page says about unsaved work.
import test_tabs { BrowserTab }

// Each line on the page which says that something wasn't saved or may not have been.
pub fn warnings_on(tab: BrowserTab) -> List<Text> {
  phrases: [Str] = ["not have been saved", "may have been saved", "n't saved", "You had typed"]
  tab.screen().lines().filter(line => phrases.any(it => line.contains(it))).map(it => Text(it))
}

pub fn quoting(text: Str) -> Text {
  "This page has changed, and your text may not have been saved. You had typed: “{text}” [Dismiss]"
}
