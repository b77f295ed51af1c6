import ./meter { Reading }
import ./samples { period_of }
import ./units { IntervalKwh }

// Measures a month that has only these readings, given by their quarter hours' indexes. Returns the
// peak, with its start and end as indexes too.
fn peak_of(window: Window, imports: [(Int, IntervalKwh)], month: Period) -> (Kw, Int, Int) {
  readings = imports.map(((index, imported)) => Reading { start: month.start_of(index), imported })
  found = measure(window, month, meter.place(month, readings))
  (found.kw, (found.start - month.start) / 15m, (found.end - month.start) / 15m)
}

const burst: List<(Int, IntervalKwh)> = [(0, 10), (1, 30), (2, 25), (3, 10), (4, 20), (9, 40)]

test "a longer window smooths a short burst" {
  february = period_of("2026-02")
  expect peak_of(Window { minutes: 15 }, burst, february) == (160, 9, 10)
  expect peak_of(Window { minutes: 30 }, burst, february) == (110, 1, 3)
  expect peak_of(Window { minutes: 60 }, burst, february) == (85, 1, 5)
}

test "fixed windows split a draw that crosses their edge, and the earliest of a tie wins" {
  february = period_of("2026-02")
  expect peak_of(Window { minutes: 30, alignment: :fixed }, burst, february) == (80, 0, 2)
  expect peak_of(Window { minutes: 60, alignment: :fixed }, burst, february) == (75, 0, 4)
}

test "readings on either side of a gap aren't one sustained draw" {
  expect peak_of(Window { minutes: 30 }, [(0, 50), (2, 50)], period_of("2026-02")) == (100, 0, 2)
}

test "the month's last quarter hour counts" {
  window = Window { minutes: 60, alignment: each(:rolling, :fixed) }
  expect peak_of(window, [(2687, 5)], period_of("2026-02")) == (5, 2684, 2688)
}

test "a half hour left over by a clock change counts too" {
  april = period_of("2026-04", "Australia/Lord_Howe")
  expect peak_of(Window { minutes: 60, alignment: :fixed }, [(2881, 5)], april) == (5, 2880, 2882)
}
