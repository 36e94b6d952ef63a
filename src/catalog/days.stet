// Going live, and closing days.
part of catalog

// Closes the days before today too, so that a clock that's set back can't reach them.
pub fn Catalog.go_live(edit self, today: Date) {
  claim today <= @first_open_day
  claim @first_open_day == today or @first_open_day == old @first_open_day
  claim identical(self, Catalog { ..old self, is_live: true, first_open_day: @first_open_day })

  @is_live = true
  @first_open_day = max(@first_open_day, today)
}

pub fn Catalog.is_closed(self, date: Date) -> Bool { @is_live and date < @first_open_day }

pub fn Catalog.close_through(edit self, date: Date) {
  require date < latest

  // It closes that day, and no later one.
  claim date < @first_open_day
  claim every day: Date {
    if date < day and old @first_open_day <= day { @first_open_day <= day }
  }

  claim identical(self, Catalog { ..old self, first_open_day: @first_open_day })

  if date < @first_open_day { return }
  @first_open_day = date.plus_days(1) else panic("only the latest date has no day after it")
}
