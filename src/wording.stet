// How problems, visits, times and amounts are put into words.
import printf
import unicode
import ./findings { Finding }
import ./lots { Lot, Problem }
import ./plan { Plan }
import ./sheet { SiteTime }

// Crew hours, to the nearest hundredth, which is 36 seconds.
pub fn hours(labor: Int) -> Text {
  hundredths = labor / 36 + (if labor % 36 >= 18 { 1 } else { 0 })
  "{hundredths / 100}.{(hundredths % 100).zero_pad(2)}"
}

expect [0, 17, 18, 1200, 3599, 45_000].map(hours)
  == ["0.00", "0.00", "0.01", "0.33", "1.00", "12.50"]

// A time on the site's clock, to the minute, as in 2026-03-02 07:30.
pub fn date_and_time(moment: Moment) -> Text { "{SiteTime { moment }}" }

pub fn problem_title(plan: Plan, problem: Problem) -> Text {
  work = plan.name(problem.work)
  match problem.kind {
    :failed_inspection => "{work} failed inspection"
    :damage(none) => "{work} damaged"
    :damage(some(culprit)) => "{work} damaged during {plan.name(culprit)}"
  }
}

// Why a visit is of the kind that it is.
pub fn reason(plan: Plan, lot: Lot, finding: Finding) -> Text {
  match finding.verdict {
    :first_work | :planned_return => "planned"
    :overrun => "more visits than planned"
    :wasted_trip(:premature(waiting_for), _) =>
      "premature, waiting for {waiting_for.map(work => plan.name(work)).join(" and ")}"
    :wasted_trip(:already_finished, _) => "already finished"
    :wasted_trip(:other, _) => "no work done"
    :rework(none) => "no recorded cause"
    :rework(some(cause)) => {
      faulty = lot.problems[cause].work
      if faulty == finding.visit.work { "repair" } else { "covers {plan.name(faulty)}" }
    }
  }
}

pub fn line(text: Str) -> Text { printf.replace_control_chars(text) + "\n" }

// Lines up columns. Control characters from the records are replaced.
pub fn indented_table(indent: Size, rows: [List<Text>], alignments: [unicode.Align]) -> Text {
  unicode.format_table(rows, alignments)
    .lines()
    .map(line => "{" ".repeat(indent)}{line}\n")
    .join("")
}
