// Says how a page was scanned, in the words that `rescan` and `draw` print.
import printf
import ./book { Page }
import ./scans { RejectedImage, Scans }

// Such as "no scan" or "line 7".
pub fn describe(page: Page, scanned: Scans) -> Text {
  claim not result.has('\n')

  match scanned.counted(page) {
    [] => describe_missing(scanned.rejected(page))
    [line] => "line {line.number}"
    several => "{several.size} scans (lines {several.map(line => "{line.number}").join(", ")})"
  }
}

fn describe_missing(rejected: [RejectedImage]) -> Text {
  if rejected.is_empty() { return "no scan" }
  printf.replace_control_chars("rejected ({rejected.map(with_reason).join("; ")})")
}

fn with_reason(rejected: RejectedImage) -> Text {
  if rejected.reason.is_empty() { rejected.image } else { "{rejected.image}: {rejected.reason}" }
}
