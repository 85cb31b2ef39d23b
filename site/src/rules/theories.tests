import ./fixtures { between, evidence_of, gadget, history_of, jan, steady, weekdays }

test "within a minute, a sign-in comes first, and then each source's whole burst" {
  devices = [gadget(1, weekdays("09:00", "11:00"), 2, 20), steady]
  var evidence = evidence_of(history_of([], "04 12:00"), devices)
  evidence.sign_ins = [jan("04 09:09"), jan("04 09:20"), jan("04 09:30")]
  (first, second) =
    (Failure { at: jan("04 09:20"), suspect: 0 }, Failure { at: jan("04 09:20"), suspect: 1 })
  expect evidence.attempts([0, 1], between("04 09:10", "04 09:30")) == [
    :failure(Failure { at: jan("04 09:10"), suspect: 1 }),
    :sign_in(jan("04 09:20")),
    :failure(first),
    :failure(first),
    :failure(second),
  ]
}
