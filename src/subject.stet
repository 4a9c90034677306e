// What the caller says about the person or thing that's assessed, apart from its history.

import time { Date }
import ./series { Series }

pub const no_dates: Map<Text, Date> = Map()

pub data Subject { facts: [Text] = [], dates: read Map<Text, Date> = no_dates }

pub data MissingDate { series: Text, name: Text }

MissingDate is Shown {
  fn text(self) -> Text {
    "{@series} waits from the date named {@name}, which wasn't given"
  }
}

pub fn Subject.date(self, name: Str, series: Series) -> Date {
  @dates.get(name) else fail MissingDate { series: series.name, name }
}

// Fails if the series names a date that isn't given, whether or not its step is ever due.
pub fn Subject.check_dates(self, series: Series) {
  for step in series.steps {
    for wait in step.waits {
      if wait is :from_date(name, _) { _ = @date(name, series) }
    }
  }
}
