// A budget as text, for a file or for the browser's storage.
import json
import ./budget { Budget }
import ./soundness

pub data Unreadable { reason: Text }

pub fn write(it: Budget) -> Text { json.pretty(json.encode(it)) }

pub fn read(text: Str) -> Budget fails Unreadable {
  claim if succeeds { soundness.fault(result) is none }

  it = json.try_decode<Budget>(text)
    else fail Unreadable { reason: "It isn't a budget from this page." }
  if soundness.fault(it) is some(reason) { fail Unreadable { reason } }

  it
}

pub fn try_read(text: Str) -> Budget? {
  read(text) catch _ { none }
}

// A file name such as "scanner-overlay.json".
pub fn name_for(it: Budget, extension: Str) -> Text {
  words = it.title.words().list().map(letters_and_digits).filter(word => not word.is_empty())

  if words.is_empty() { "budget.{extension}" } else { "{words.join("-")}.{extension}" }
}

fn letters_and_digits(word: Str) -> Text {
  word.lower_ascii().bytes.filter(byte => byte is 'a'..='z' | '0'..='9').utf8_lossy()
}
