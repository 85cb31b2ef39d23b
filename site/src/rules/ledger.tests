import ./fixtures { evidence_of, gadget, history_of, jan, weekdays }
import ./policy { Policy, ResetFrom }

test "the ledger lists each burst, reset and reopening" {
  var evidence =
    evidence_of(history_of([], "04 12:00"), [gadget(1, weekdays("09:00", "10:30"), 3, 20)])
  evidence.sign_ins = [jan("04 09:10"), jan("04 09:50")]
  ledger = steps(Playback.of(evidence, evidence.judge([0])))
  expect ledger.map(step => (step.at, step.event, step.times, step.counts.sum())) == [
    (jan("04 09:00"), :failed(0), 3, 3),
    (jan("04 09:10"), :signed_in, 1, 0),
    (jan("04 09:20"), :failed(0), 3, 3),
    (jan("04 09:40"), :failed(0), 2, 5),
    (jan("04 09:40"), :ignored(0), 1, 5),
    (jan("04 09:50"), :turned_away, 1, 5),
    (jan("04 10:00"), :ignored(0), 3, 5),
    (jan("04 10:10"), :reopened, 1, 0),
    (jan("04 10:20"), :failed(0), 3, 3),
    (jan("04 10:50"), :timed_out, 1, 0),
  ]
}

type Few = Int where 1 <= it <= 6
type Pause = Int where 1 <= it <= 60

test "the ledger locks just when the theory says, and every change in its count has a step" (
  limit: Few,
  tries: Few,
  first: Pause,
  second: Pause,
  reset_minutes: Pause,
  lock: Pause,
  reset_from: ResetFrom,
) {
  devices = [
    gadget(1, weekdays("09:00", "12:00"), tries, first),
    gadget(2, weekdays("10:00", "13:00"), 1, second),
  ]
  var evidence = evidence_of(history_of(["04 10:00", "04 10:20", "04 11:30"], "04 14:00"), devices)
  evidence.policy = Policy { limit, reset_minutes, reset_from, lock_minutes: lock - 1 }
  theory = evidence.judge([0, 1])
  var expected = List<Int>()
  for stretch in theory.stretches {
    expected.extend(stretch.false_alarms.map(alarm => alarm.at()))
    if stretch.ending.explanation() is some(explanation) { expected.push(explanation.at()) }
  }

  locks = steps(Playback.of(evidence, theory))
    .filter(step => step.event is :failed(_) and step.counts.sum() == limit)
  expect locks.map(step => step.at) == expected.sorted()

  var before = 0
  for step in steps(Playback.of(evidence, theory)) {
    after = step.counts.sum()
    expect match step.event {
      :failed(_) => after == before + step.times
      :ignored(_) | :turned_away => after == before
      :timed_out => after < before
      else => after == 0
    }

    before = after
  }
}
