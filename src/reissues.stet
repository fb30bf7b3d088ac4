// What a source's later issues supersede. This module reads and saves nothing.
import sql { Row }
import ./minutes { Delay, Minute, Span, covers, is_delayed }

// A dated file, which is its source's whole schedule for the period.
pub data Issue is Row { issued: Minute, period: Span }

pub fn Issue.later_by(self, delay: Delay) -> Issue {
  Issue { issued: @issued, period: @period.later_by(delay) }
}

// A delay moves each issue's period, and not its issue time.
pub spec fn are_delayed(sent: [Issue], delay: Int, shown: [Issue]) -> Bool {
  shown.size == sent.size and every at, issue in sent {
    shown[at].issued == issue.issued and is_delayed(issue.period, delay, shown[at].period)
  }
}

// An undated file has no issue time, and counts as earlier than all dated ones.
pub spec fn is_later(a: Minute?, b: Minute?) -> Bool {
  issued_a = a else return false
  issued_b = b else return true
  issued_a > issued_b
}

// Whether one of a source's issues supersedes, at that minute, a file of its with that issue time.
pub spec fn supersedes(issues: [Issue], issued: Minute?, minute: Int) -> Bool {
  any issue in issues {
    covers(issue.period, minute) and is_later(issue.issued, issued)
  }
}

// Whether a file that was issued at `a` is later than one that was issued at `b`.
pub fn is_issued_after(a: Minute?, b: Minute?) -> Bool {
  claim result == is_later(a, b)

  match (a, b) {
    (none, _) => false
    (some(_), none) => true
    (some(minute_a), some(minute_b)) => minute_a > minute_b
  }
}

// A key that sorts the latest issue time first, and undated files last.
pub fn latest_first(issued: Minute?) -> Int {
  if issued is some(minute) { -minute } else { Int.max_value() }
}

// For each minute of the window, returns the latest issue time of those whose period has it.
pub fn latest_issued(window: Span, issues: [Issue]) -> List<Minute?> {
  claim result.size == window.end - window.start
  claim every i, latest in result {
    every issued: Minute? {
      supersedes(issues, issued, window.start + i) == is_later(latest, issued)
    }
  }

  ordered = issues.sorted_by(issue => latest_first(issue.issued))
  firsts = minutes.first_covering(window, ordered.map(issue => issue.period))
  firsts.map(at => ordered.get(at)?.issued)
}

// Returns a dated file's period: the span that was declared, if any, widened to take in its
// listings.
pub fn period_of(declared: Span?, listed: [Span]) -> Span? {
  claim (result is none) == (declared is none and listed.is_empty())
  claim if result is some(period) {
    (every span in listed { period.start <= span.start and span.end <= period.end })
      and if declared is some(span) { period.start <= span.start and span.end <= period.end }
  }

  // It's no wider than that takes.
  claim if result is some(period) {
    (declared?.start == some(period.start) or any span in listed { span.start == period.start })
      and (declared?.end == some(period.end) or any span in listed { span.end == period.end })
  }

  whole = minutes.enclosing(listed) else return declared
  if declared is some(span) { span.widened_to(whole) } else { whole }
}

// The minutes that a file speaks for. A dated one has its period. An undated one runs from its
// first start to its last end, and has no minutes if it has no listings.
pub type FileTimes = dated(Issue) | undated(listed: Span?)

pub fn FileTimes.issue(self) -> Issue? {
  if self is :dated(issue) { issue } else { none }
}

pub fn FileTimes.span(self) -> Span? {
  match self {
    :dated(issue) => issue.period
    :undated(listed) => listed
  }
}

// Whether the issues supersede the file at each of its minutes. One with no minutes never is.
spec fn is_wholly_superseded(file: FileTimes, issues: [Issue]) -> Bool {
  match file {
    :dated(issue) => supersedes_all(issues, issue.issued, issue.period)
    :undated(listed) => listed is some(span) and supersedes_all(issues, none, span)
  }
}

spec fn supersedes_all(issues: [Issue], issued: Minute?, span: Span) -> Bool {
  every minute in span.start..span.end { supersedes(issues, issued, minute) }
}

// For each of a source's files, returns whether later issues together cover all of its minutes.
pub fn are_superseded(files: [FileTimes], issues: [Issue]) -> List<Bool> {
  claim result.size == files.size
  claim every at, file in files { result[at] == is_wholly_superseded(file, issues) }

  by_start = issues.sorted_by(issue => issue.period.start)
  files.map(
    file => file.span() is some(span) and later_issues_cover(span, file.issue()?.issued, by_start)
  )
}

// Removing a wholly superseded file brings nothing back.
pub proof fn is_safe_to_remove(issues: [Issue], at: Int) {
  require 0 <= at < issues.size, is_wholly_superseded(:dated(issues[at]), issues)
  claim every issued: Minute? {
    every minute: Int {
      supersedes(issues[..at] + issues[at + 1..], issued, minute)
        == supersedes(issues, issued, minute)
    }
  }
}

// A period can be thousands of years long, so this goes by issues and not by minutes.
fn later_issues_cover(span: Span, issued: Minute?, by_start: [Issue]) -> Bool {
  proved require every later in 0..by_start.size {
    every earlier in 0..later {
      by_start[earlier].period.start <= by_start[later].period.start
    }
  }

  claim result == supersedes_all(by_start, issued, span)

  var reach = span.start
  for at, other in by_start {
    // All that's before `reach` is superseded, but not by any issue so far at `reach` itself.
    invariant every minute in span.start..reach { supersedes(by_start, issued, minute) }

    invariant every seen in by_start[..at] {
      not is_later(seen.issued, issued) or seen.period.end <= reach
    }

    if other.period.start > reach or reach >= span.end { break }
    if is_issued_after(other.issued, issued) { reach = max(reach, other.period.end) }
  }

  reach >= span.end
}
