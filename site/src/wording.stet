// How amounts and times are put into words.
import locale
import ../../share/details { Details }

pub fn dates(details: Details) -> Text {
  first_day = locale.date(details.first_day, :month_and_day)
  "{first_day} – {locale.date(details.last_day)}"
}
