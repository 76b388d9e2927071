// What a client shows after WATCH. It reads messages as README.md describes them.

// Each line of the sheet, by its key.
pub type Screen { pub readonly shown: Map<Text, Text> = Map() }

pub fn Screen.new() -> Screen { Screen {} }

// Takes any number of SHEET and UPDATE messages.
pub fn Screen.show(edit self, messages: Str) {
  for line in messages.lines() {
    words = line.words().list()
    match words[0] {
      "SHEET" => @shown.clear()
      "UPDATE" => {}
      "ROUND" => @shown["ROUND"] = line
      "TABLE" | "ABSENT" => @shown[words[..3].join(" ")] = line
      else => @shown[words[..2].join(" ")] = line
    }
  }
}
