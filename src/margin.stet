// A margin as it's written, after `within` or `--margin`.
import ./exact
import ./network { Amount, Vehicles, read_amount }

pub type Margin = vehicles(Amount) | percent(Percentage)
pub type Percentage = F64 where 0.0 <= it <= 100.0

pub Margin is Shown {
  fn text(self) -> Text {
    match self {
      :vehicles(vehicles) => "{vehicles}"
      :percent(percent) => "{percent}%"
    }
  }
}

pub Margin is FromText {
  misfit = "must be a number of vehicles, such as 20, or 0 to 100 percent, such as 7.5%"

  fn read(text: Str) -> Margin? {
    number = text.strip_suffix("%") else return :vehicles(try read_amount(text))
    :percent(try Percentage.of(try read_amount(number)))
  }
}

pub fn Margin.for_count(self, count: Amount) -> Vehicles {
  // A count of 0 is always exact.
  claim if count == 0.0 { result == 0.0 }

  if count == 0.0 { return 0.0 }
  match self {
    :vehicles(vehicles) => vehicles
    :percent(percent) => exact.percent_of(percent, count)
  }
}

// A percentage of 0 is 0, so there's nothing in it to ignore.
pub fn Margin.is_ignored_for(self, count: Amount) -> Bool {
  // A margin in vehicles is either used as it was written, or said to be ignored.
  claim if self is :vehicles(vehicles) { result == (@for_count(count) != vehicles) }

  count == 0.0 and self is :vehicles(vehicles) and vehicles != 0.0
}

test "a percentage is of the count's decimal digits" {
  expect Margin.percent(7.0).for_count(0.1) == 0.007
  expect Margin.percent(1e-30).for_count(1e-30) == 1e-62
}

test "100% is the count itself" (count: Amount) {
  expect Margin.percent(100.0).for_count(count) == count
}
