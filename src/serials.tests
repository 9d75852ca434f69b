type Few = Int where 1 <= it <= 9

fn serials_of(arrivals: [Few]) -> Serials {
  var serials = Serials()
  for serial in arrivals { serials.add(serial) }
  serials
}

test "however entries arrive, the difference is just what one has and the other lacks" (
  ours: List<Few>,
  theirs: List<Few>,
) {
  expect serials_of(ours).beyond(serials_of(theirs))
    == Set.of(ours).difference(Set.of(theirs)).keys().sorted()
}
