// The whole sheet, with the revision at which each line last changed. All followers share one, so
// the sheet is worked out once per change, and a slow follower skips ahead without needing a queue.
import ./sheet { Line }

data Row { line: Line, changed_at: Int }

pub type Mirror {
  pub readonly revision: Int = never_seen,
  rows: Map<Text, Row> = Map(),
  last_removal: Int = 0,  // An update can't remove a line, so anyone behind this gets a new sheet.
}

pub const never_seen = -1

pub fn Mirror.empty() -> Mirror { Mirror {} }

pub fn Mirror.advanced_to(self, revision: Int, lines: [Line]) -> Mirror {
  require revision > @revision

  var rows = Map<Text, Row>()
  for line in lines {
    changed_at = if @rows.get(line.key) is some(row) and row.line == line {
      row.changed_at
    } else {
      revision
    }

    rows[line.key] = Row { line, changed_at }
  }

  has_removal = @rows.any((key, _) => not rows.has(key))
  Mirror { revision, rows, last_removal: if has_removal { revision } else { @last_removal } }
}

fn Mirror.is_news(self, row: Row, seen: Int) -> Bool {
  seen < @last_removal or seen < row.changed_at
}

pub fn Mirror.count_news(self, seen: Int) -> Size { @rows.count((_, row) => @is_news(row, seen)) }

// What to send to a follower who has the sheet as it was at revision `seen`.
pub fn Mirror.news(self, seen: Int) -> Text {
  lines = @rows.filter_map((_, row) => if @is_news(row, seen) { some(row.line) } else { none })
  if seen < @last_removal { return sheet.listing("SHEET", lines) }
  if lines.is_empty() { "" } else { sheet.listing("UPDATE", lines) }
}
