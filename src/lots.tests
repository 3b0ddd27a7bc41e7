import ./samples { press }

fn lots_of(listed: [Text], inks: [Text], sheets: Quantity) -> Text? {
  lots = try split(press(), InkOrder.new(listed), "run", inks, sheets)
  lots.map(lot => "{lot.ink} {lot.sheets}").join(", ")
}

test "each ink goes in lots of a day's sheets, and then any remainder" {
  expect lots_of([], ["black"], 1) == "black 1"
  expect lots_of([], ["black"], 4_000) == "black 2000, black 2000"
  expect lots_of([], ["black", "red"], 2_001) == "black 2000, black 1, red 2000, red 1"
  expect lots_of([], [], 1_000_000_000) == ""
}

test "listed inks come first, where they're first listed, and the others follow alphabetically" {
  expect lots_of(["yellow", "gold", "red", "yellow"], ["red", "blue", "black", "yellow"], 5)
    == "yellow 5, red 5, black 5, blue 5"
}

test "a run has at most 250 lots, counting all of its inks" {
  expect lots_of([], ["black"], 500_000)?.count("black") == 250
  expect lots_of([], ["black"], 500_001) is none
  expect lots_of([], ["black", "red"], 250_000) is not none
  expect lots_of([], ["black", "red"], 250_001) is none
  expect lots_of([], ["black", "red"], 1_000_000_000) is none
}
