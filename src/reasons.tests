fn pin(reason: Reason, line: Size = 1) -> Pin {
  Pin { reason, place: Place { path: "a.go", line } }
}

test "a struct's own pins go by the order of the table, whichever was added first" {
  pins = [pin(:built_in_excluded), pin(:possibly_encoded), pin(:twinned), pin(:generated)]
  own = each(copy pins[..], pins.reversed())
  expect pin_to_show(own, none) == pin(:generated)
  expect pin_for_contents(own) == pin(:possibly_encoded)
}

test "a holder's pin is shown only if it's surer than the struct's own" {
  (own, holders, is_holders_shown) = each(
    (Reason.twinned, Reason.marked, false),
    (Reason.possibly_encoded, Reason.possibly_encoded, false),
    (Reason.possibly_encoded, Reason.unchecked, true),
    (Reason.excluded, Reason.possibly_encoded, true),
  )

  shown = pin_to_show([pin(own)], pin(holders, line: 2))
  expect shown == if is_holders_shown { pin(holders, line: 2) } else { pin(own) }
}
