// The days of the long weekend.

pub table Weekday | title: Str | short_title: Str {
  friday          | "Friday"   | "Fri"
  saturday        | "Saturday" | "Sat"
  sunday          | "Sunday"   | "Sun"
}

pub fn Weekday.next(self) -> Weekday? { Weekday.all.get(Int(self) + 1) }

pub fn Weekday.is_last(self) -> Bool { @next() is none }

pub fn Weekday.previous(self) -> Weekday? { Weekday.all.get(Int(self) - 1) }
