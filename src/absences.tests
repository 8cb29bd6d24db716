import ./fixtures { day }

test "periods that touch are one absence" {
  var away = Absences.new()
  away.add(day(11), day(20))
  away.add(day(1), day(10))
  away.add(day(22), day(25))
  expect away.longest(day(0), day(99)) == 20
  expect away.longest(day(5), day(12)) == 7
  expect not away.is_away(day(21))
}

test "an open period lasts until the return" {
  var away = Absences.new()
  away.add(day(1), none)
  expect away.longest(day(0), day(2_000_000)) == 2_000_000
  expect not away.come_back(day(1))
  expect away.come_back(day(4))
  expect away.is_away(day(3)) and not away.is_away(day(4))
  expect away.longest(day(0), day(99)) == 3
}

type Small = Int where 0 <= it <= 12
type Entry = leaves(from: Small, more_days: Small?) | returns(on: Small)

fn is_away_on(number: Int, periods: [(Int, Int)], backs: [Int]) -> Bool {
  periods.any(
    ((from, last)) => from <= number <= last and not backs.any(back => from < back <= number)
  )
}

test "absences agree with counting day by day" (
  entries: List<Entry>,
  after: Small,
  through: Small,
) {
  var away = Absences.new(), periods = List<(Int, Int)>(), backs = List<Int>()
  for entry in entries {
    match entry {
      :leaves(from, more_days) => {
        away.add(day(from), more_days.map(more => day(from + more)))
        periods.push((from, from + (more_days else 999)))
      }
      :returns(on) => {
        was_away = is_away_on(on - 1, periods, backs)
        expect away.come_back(day(on)) == was_away
        if was_away { backs.push(on) }
      }
    }
  }

  var run = 0, longest = 0
  for number in 0..=2 * through {
    is_away = is_away_on(number, periods, backs)
    expect away.is_away(day(number)) == is_away
    run = if is_away and number > after { run + 1 } else { 0 }
    longest = max(longest, run)
  }

  expect away.longest(day(after), day(2 * through)) == longest
}
