// A purchase as the service keeps it, with all that has been reported about how it turned out.
import json { Json }
import ./facts { Facts }
import ./purchase { Purchase }
import ./rule_list { Decision }

pub type Outcome = unknown | honest | fraud
pub Outcome is Json

pub data Report is Json { outcome: Outcome, known_at: Moment }

// A live purchase was decided as it happened, and a loaded one came in later as history.
pub type Source = live(Decision) | loaded

// A correction is added to `reports` and replaces nothing, so what was believed at any earlier time
// can still be told.
pub data Transaction {
  purchase: Purchase,
  at: Moment,
  facts: Facts,
  source: Source,
  arrived: Int,  // the number of the event that recorded it
  reports: List<Report> = [],
  last_reported: Int? = none,  // the number of the event that brought the last report
}

// What's believed today. However long nobody complains, a purchase isn't taken to be honest.
pub fn Transaction.outcome(self) -> Outcome {
  claim if @reports.is_empty() {
    result is :unknown
  } else {
    result == @reports[@reports.size - 1].outcome
  }

  @reports.last()?.outcome else :unknown
}

pub fn Transaction.add_report(edit self, report: Report, event: Int) {
  @reports.push(report)
  @last_reported = event
}

// What was believed just before `time`.
pub fn Transaction.outcome_before(self, time: Moment) -> Outcome {
  claim if @reports.all(report => report.known_at >= time) { result is :unknown }
  claim every i, report in @reports {
    if report.known_at < time and every j in i + 1..@reports.size { @reports[j].known_at >= time } {
      result == report.outcome
    }
  }

  @reports.last_where(report => report.known_at < time)?.outcome else :unknown
}

// Whether this is `earlier` with nothing changed, apart from reports that came after.
pub fn Transaction.only_adds_to(self, earlier: Transaction) -> Bool {
  reports = @reports.first_items(earlier.reports.size)
  Transaction { ..self, reports, last_reported: earlier.last_reported } == earlier
}
