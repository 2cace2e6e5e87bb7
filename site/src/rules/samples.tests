// Meetings written out by hand, for other tests to build a history from.
import ./cats { Cat, Toy }
import ./meeting { Ending, Meeting, Occasion }

pub fn met(host: Cat, guest: Cat, ending: Ending, toy: Toy = :bare) -> Meeting {
  Meeting { occasion: Occasion { day: 1, spot: :rug, toy, host, guest }, ending }
}

pub fn times(count: Size, meeting: Meeting) -> List<Meeting> { List.filled(count, meeting) }
