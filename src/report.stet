// Puts a revision's findings into words.
import ./changes { Counts }
import ./revision { Revision }

pub fn plain_text(found: Revision) -> Text { summary(found).join("\n") + "\n" }

fn summary(found: Revision) -> List<Text> {
  [describe_alignment(found), "In all: {describe_counts(found.totals)}."]
}

fn describe_alignment(found: Revision) -> Text {
  right = found.old_sheet.left - found.new_sheet.left
  down = found.old_sheet.top - found.new_sheet.top
  if right == 0 and down == 0 { return "The old sheet wasn't moved." }

  across = if right < 0 { "{-right} px left" } else { "{right} px right" }
  along = if down < 0 { "{-down} px up" } else { "{down} px down" }
  "The old sheet was moved {across} and {along}."
}

fn describe_counts(counts: Counts) -> Text {
  "{counts.added} px added, {counts.removed} px removed"
}
