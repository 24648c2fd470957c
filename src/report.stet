// The morning report: how much of a night was covered, and the cause of each gap.
import time { Date }
import zone { Zone }
import ./account { Account, Gap }
import ./activity { Entry }
import ./journal { Journal }
import ./period
import ./plan { Plan, Window }
import ./schedule { Silence }
import ./span { Second, Span }
import ./station { Station }
import ./wording { from_to, length }

// A running whiledark may not have written this many of the latest seconds yet.
const unwritten = journal.write_interval + 10

// Returns the latest night that has begun.
pub fn latest_night(site: Station, now: Second) -> Date {
  current = plan.for_night(site, site.night_at(now))
  has_begun = current.is_over(site, now) or current.window is some(window) and window.has(now)
  if has_begun { current.night } else { site.night_before(current.night) }
}

// Pass `now` if whiledark may still add to the journal.
pub fn write(site: Station, night: Date, recorded: Journal, now: Second?) -> Text {
  planned = recorded.plan else plan.for_night(site, night)
  var lines: List<Text> = [wording.headline(planned, site.zone)]
  if planned.window is some(window) {
    result = account_for(site, planned, window, recorded.entries, now)
    lines += describe(result, window, site.zone)
  }

  if recorded.damaged_lines > 0 {
    lines += [
      "",
      "{recorded.damaged_lines.with_noun("line", "lines")} of the journal couldn't be read.",
    ]
  }

  lines.join("\n") + "\n"
}

fn account_for(
  site: Station,
  planned: Plan,
  window: Window,
  recorded: [Entry],
  now: Second?,
) -> Account {
  // The entries that are added here only give causes. Which seconds are covered is up to the
  // journal and the spoiled periods alone.
  claim every second in window.from..window.to {
    account.is_in_gap(result.gaps, second)
      == (not account.was_captured(recorded, second) or site.is_spoiled(second))
  }

  claim every second in window.from..window.to {
    account.is_shown_spoiled(result.gaps, second)
      == (account.was_captured(recorded, second) and site.is_spoiled(second))
  }

  claim result.covered + result.gaps.sum(gap => gap.span.seconds()) == window.seconds()

  var entries = copy recorded
  if now is some(second) and window.clipped(second - unwritten, window.to) is some(span) {
    entries.push(Entry { span, activity: :not_yet_known })
    if site.watch?.silence is some(limit) {
      for earlier in awaiting_a_sign(window, recorded, span.from, limit) {
        entries.push(Entry { span: earlier, activity: :not_yet_known })
      }
    }
  }

  // Blackouts come last, since that time would have been missed whatever else went wrong.
  for blackout in planned.blackouts {
    entries.push(Entry { span: blackout.span, activity: :blackout(blackout.reason) })
  }

  // The last mark gives the reason, so a period that begins inside a longer one still shows.
  account.of(window, entries, period.occurrences_during(site.spoiled, window, site.zone))
}

// Time that awaits a sign has no record yet. So this returns the last seconds before `until` that
// have none, up to the limit, since whiledark was last started. A sleep may lie between them.
fn awaiting_a_sign(window: Window, recorded: [Entry], until: Second, limit: Silence) -> List<Span> {
  start = recorded.last_where(entry => entry.activity is :interrupted) else return []
  var spans = List<Span>(), left: Int = limit
  for gap in reverse account.of(window, recorded).gaps {
    if gap.cause is :missed(:interrupted)
        and gap.span.clipped(start.span.from, until) is some(part)
        and part.clipped(part.to - left, part.to) is some(span) {
      spans.push(span)
      left -= span.seconds()
    }
  }

  spans
}

fn describe(result: Account, window: Window, local: Zone) -> List<Text> {
  Account { covered, gaps } = result
  var shares = "{percent(covered, window.seconds())} of the window"
  blacked_out = seconds_in(gaps.filter(gap => gap.cause is :missed(:blackout(_))))
  if 0 < blacked_out < window.seconds() {
    shares += ", {percent(covered, window.seconds() - blacked_out)} of the time outside blackouts"
  }

  var lines: List<Text> = ["Covered: {length(covered)} ({shares})"]
  if gaps.is_empty() { return lines }

  lines.push("Missed: {length(seconds_in(gaps))} in {gaps.size.with_noun("gap", "gaps")}")
  for (cause, seconds) in totals_by_cause(gaps) { lines.push("  {column(seconds)}  {cause}") }

  lines += ["", "Gaps:"]
  for gap in gaps {
    lines.push("  {from_to(gap.span, local)}  {column(gap.span.seconds())}  {gap.cause.describe()}")
  }

  lines
}

// Returns each cause with its seconds, from the most to the fewest.
fn totals_by_cause(gaps: [Gap]) -> List<(Text, Int)> {
  var totals = Map<Text, Int>()
  for gap in gaps {
    totals.get_or_insert(gap.cause.describe(), 0) += gap.span.seconds()
  }

  totals.map((cause, seconds) => (cause, seconds)).sorted_by(((_, seconds)) => -seconds)
}

fn seconds_in(gaps: [Gap]) -> Int { gaps.sum(gap => gap.span.seconds()) }

fn column(seconds: Int) -> Text { length(seconds).pad_start("24h 00m 00s".size) }

// This rounds down, so that only a whole is 100.0%.
fn percent(part: Int, whole: Int) -> Text {
  tenths = part * 1000 / whole
  "{tenths / 10}.{tenths % 10}%"
}
