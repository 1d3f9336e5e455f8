// Finds and writes passages of the report, for the tests here to compare.

// The report's table of orders, with just these rows.
pub fn orders(rows: [Str]) -> Text {
  "Deliveries to order\n  date            loads  liters  least room\n  {rows.join("\n  ")}\n\n"
}

// What a long log's plan says after its reserve, apart from naming years that aren't replayed.
pub fn leak_lines(printed: Str) -> Text {
  rest = printed.cut_text("  The reserve is 4,000 L.").1 else panic("there's no reserve")
  lines = rest.cut_text("\n\n").0.split_text("\n  ").list()
  lines[1..].filter(line => not line.contains("isn't replayed")).join("\n")
}

pub fn goes_on(per_day: Int) -> Text {
  "The leak of {per_day} L a day is assumed to go on.\n"
    + "Once it's mended, plan again with --leak-mended, or these loads may not fit."
}

pub fn has_stopped(last_seen: Str) -> Text {
  "The leak last seen on {last_seen} is taken to have stopped."
}

pub fn cautioned(per_guest: Int, loss: Int) -> Text {
  "  Each guest uses {per_guest} L a night.\n  The steady loss is {loss} L a day.\n"
    + "  With few busy or few quiet periods, one leak or misreading could make these far off.\n\n"
}
