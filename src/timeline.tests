import ./fixtures { day }

test "nothing holds until it's granted" {
  var timeline = Timeline {}
  expect not timeline.holds(day(0))
  timeline.grant(day(5), none)
  expect not timeline.holds(day(4))
  expect timeline.granted_on(day(each(5, 2_000_000))) == day(5)
}

test "a grant includes its last day" {
  var timeline = Timeline {}
  timeline.grant(day(5), day(9))
  expect timeline.holds(day(9))
  expect not timeline.holds(day(10))
}

test "the latest decision stands, in whatever order they were entered" {
  var timeline = Timeline {}
  timeline.grant(day(20), none)
  timeline.grant(day(0), none)
  expect timeline.end(day(10))
  expect [9, 10, 19, 20].map(number => timeline.holds(day(number))) == [true, false, false, true]
}

test "a shorter grant replaces an open one" {
  var timeline = Timeline {}
  timeline.grant(day(0), none)
  timeline.grant(day(5), day(9))
  expect not timeline.holds(day(10))
}

test "an ending cancels a renewal that's dated when it was signed, but not one dated later" {
  (renewed_on, outlasts_ending) = each((5, false), (11, true))
  var timeline = Timeline {}
  timeline.grant(day(0), day(10))
  timeline.grant(day(renewed_on), day(20))
  expect timeline.holds(day(15))
  expect timeline.end(day(8))
  expect timeline.holds(day(15)) == outlasts_ending
}

test "of decisions on the same day, the strictest stands" {
  var timeline = Timeline {}
  timeline.grant(day(5), none)
  expect timeline.end(day(5))
  timeline.grant(day(5), none)
  expect not timeline.holds(day(each(5, 6)))
}
