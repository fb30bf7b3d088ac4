// What a source's later issues supersede. This module reads and saves nothing.
import ./minutes { Minute, Span, covers }

// A dated file, which is its source's whole schedule for the period.
pub data Issue { issued: Minute, period: Span }

// An undated file has no issue time, and counts as earlier than all dated ones.
pub spec fn is_later(a: Minute?, b: Minute?) -> Bool {
  issued_a = a else return false
  issued_b = b else return true
  issued_a > issued_b
}

// Whether one of a source's issues supersedes, at that minute, a file of its with that issue time.
pub spec fn supersedes(issues: [Issue], issued: Minute?, minute: Int) -> Bool {
  any issue in issues {
    covers(issue.period, minute) and is_later(issue.issued, issued)
  }
}

// A key that sorts the latest issue time first, and undated files last.
pub fn latest_first(issued: Minute?) -> Int {
  if issued is some(minute) { -minute } else { Int.max_value() }
}

// For each minute of the window, returns the latest issue time of those whose period has it.
pub fn latest_issued(window: Span, issues: [Issue]) -> List<Minute?> {
  claim result.size == window.end - window.start
  claim every i, latest in result {
    every issued: Minute? {
      supersedes(issues, issued, window.start + i) == is_later(latest, issued)
    }
  }

  ordered = issues.sorted_by(issue => latest_first(issue.issued))
  firsts = minutes.first_covering(window, ordered.map(issue => issue.period))
  firsts.map(at => ordered.get(at)?.issued)
}

// Returns the span that was declared, if any, widened to take in all of a file's listings.
pub fn period_of(declared: Span?, listed: [Span]) -> Span? {
  claim (result is none) == (declared is none and listed.is_empty())
  claim if result is some(period) {
    (every span in listed { period.start <= span.start and span.end <= period.end })
      and if declared is some(span) { period.start <= span.start and span.end <= period.end }
  }

  // It's no wider than that takes.
  claim if result is some(period) {
    (declared?.start == some(period.start) or any span in listed { span.start == period.start })
      and (declared?.end == some(period.end) or any span in listed { span.end == period.end })
  }

  var period = declared else try listed.first()
  for span in listed {
    period = Span { start: min(period.start, span.start), end: max(period.end, span.end) }
  }

  period
}
