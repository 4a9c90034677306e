// What the caller says about the person or thing that's assessed, apart from its history.

import time { Date }
import ./series { Series }

pub const no_dates: Map<Text, Date> = Map()

pub data Subject { facts: [Text] = [], dates: read Map<Text, Date> = no_dates }

pub data MissingDate { series: Text, name: Text }

MissingDate is Shown {
  fn text(self) -> Text {
    "{@series} waits from the date named {@name}, which wasn't given"
  }
}

pub fn Subject.date(self, name: Str, series: Series) -> Date {
  @dates.get(name) else fail MissingDate { series: series.name, name }
}

// Fails if any series names a date that isn't given, whether or not its step is ever due.
pub fn Subject.check_dates(self, alternatives: [Series]) {
  claim fails == alternatives.any(series => @lacks_date_for(series))

  for series in alternatives {
    for step in series.steps {
      for wait in step.waits {
        if wait is :from_date(name, _) { _ = @date(name, series) }
      }
    }
  }
}

pub spec fn Subject.lacks_date_for(self, series: Series) -> Bool {
  any step in series.steps {
    any wait in step.waits { wait is :from_date(name, _) and not @dates.has(name) }
  }
}
