test "a date starts at the site's midnight, and a time keeps its own offset" {
  expect When.read("2024-07-01")?.moment(-480) == time.parse("2024-07-01T08:00:00Z")
  expect When.read("2024-07-01T00:00:00+02:00")?.moment(-480) == time.parse("2024-06-30T22:00:00Z")
  for text in ["", "2024-07", "2024-7-1", "2023-02-29", "2024-07-01T00:00:00", "2024-07-01Z"] {
    expect When.read(text) is none
  }
}

test "months come in any order, and may repeat" {
  expect Months.read("12,1,02,12") == Months { numbers: [12, 1, 2, 12] }
  for text in ["", "0", "13", "6,", ",6", "6,,7", "6, 7", "+6", "6-8", "june"] {
    expect Months.read(text) is none
  }
}

test "an offset is written as in a time" {
  for text in ["-08:00", "-0800", "-08"] { expect SiteOffset.read(text)?.minutes == -480 }
  for text in ["Z", "z", "+00:00", "-00:00"] { expect SiteOffset.read(text)?.minutes == 0 }
  for text in ["", "08:00", "-8", "+24:00", "+05:60", ".5Z", ",5Z", "0Z", " Z", "Z ", "UTC"] {
    expect SiteOffset.read(text) is none
  }
}

test "every offset reads back" (offset: SiteOffset) { expect SiteOffset.read("{offset}") == offset }

test "a gap is a whole number above zero, and one unit" {
  for text in ["172800s", "2880m", "048h", "2d"] { expect Gap.read(text)?.length == 48h }
  for text in ["", "h", "1", "0h", "-1h", "+1h", "1.5h", "1h30m", "1hh", "1ms", "1w", "1H", "1 h"] {
    expect Gap.read(text) is none
  }
}

test "a gap may be longer than all of time" {
  gap = Gap.read("{"9".repeat(40)}{each("s", "d")}") else panic("that's a gap")
  expect gap.length.ms() > time.max_millis - time.min_millis
}
