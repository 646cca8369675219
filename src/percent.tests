test "a percentage is read in tenths" {
  (text, permille) = each(
    ("0", 0),
    ("1", 10),
    ("0.5", 5),
    (".5", 5),
    ("2.5%", 25),
    ("20%", 200),
    ("007", 70),
    ("100", 1000),
    ("100.0%", 1000),
  )
  expect Percent.read(text)?.permille == permille
}

test "every percentage that a line can show is read back" {
  for permille in 0..=1000 {
    percent = Percent { permille }
    expect Percent.read("{percent}") == percent
  }
}

test "anything else is refused" {
  text = each(
    "",
    "%",
    ".",
    "5.",
    "0.25",
    "1.00",
    "1.2.3",
    "100.1",
    "101",
    "99999999999999999999",
    "-1",
    "-0",
    "+1",
    "1.-",
    "1e1",
    "0x1",
    "1_0",
    "1,5",
    "nan",
    "5%%",
    "%5",
    "5%.5",
    " 5",
    "5 %",
    "٥",
    "1.é",
  )
  expect Percent.read(text) is none
}
