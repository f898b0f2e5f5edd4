// The days of the long weekend.

pub table Weekday | title: Str {
  friday          | "Friday"
  saturday        | "Saturday"
  sunday          | "Sunday"
}
