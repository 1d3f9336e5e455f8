const quiet = Flows { rain: 0, delivered: 0, demand: 0, loss: 0 }

test "a storm overflows before the day's use makes room" {
  day = pass_day(
    Tank { capacity: 100, level: 90 },
    Flows { ..quiet, rain: 30, demand: 25, loss: 5 },
  )
  expect (day.overflow, day.used, day.lost, day.end) == (20, 25, 5, 70)
}

test "guests can't use water that isn't there" {
  day = pass_day(Tank { capacity: 100, level: 20 }, Flows { ..quiet, demand: 25, loss: 5 })
  expect (day.used, day.unmet, day.lost, day.end) == (15, 10, 5, 0)
}

test "a replay matches one that moves a liter at a time" (
  level: u8,
  room: u8,
  days: List<(u8, u8, u8, u8)>,
) {
  capacity = Int(level) + room
  flows = days.map(((rain, delivered, demand, loss)) => Flows { rain, delivered, demand, loss })
  var model = Totals { start: level, remaining: level }
  for day in flows {
    model.rain += day.rain
    model.delivered += day.delivered
    for _ in 0..day.rain + day.delivered {
      if model.remaining == capacity { model.overflow += 1 } else { model.remaining += 1 }
    }

    for liter in 0..day.loss + day.demand {
      if model.remaining == 0 { break }
      model.remaining -= 1
      if liter < day.loss { model.lost += 1 } else { model.used += 1 }
    }
  }

  expect replay(Tank { capacity, level }, flows).totals == model
}
