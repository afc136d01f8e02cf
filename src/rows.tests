fn normalized(line: Str) -> Text {
  row = parse(line) else return ""
  lines(row.sensor, [row.reading])
}

test "a row is read with its offset, quotes and spaces" {
  expect normalized("roof, 2024-07-01T16:00:00+02:00 ,31.50") == "roof,2024-07-01T14:00:00Z,31.5\n"
  expect normalized(`"Oslo, north",1890-01-01T00:00:00Z,-20`)
    == "\"Oslo, north\",1890-01-01T00:00:00Z,-20\n"
  expect normalized(each("", "  ", "sensor,time,value", `"sensor","time","value"`)) == ""
}

test "spaces are ignored around the header's cells and around quoted ones" {
  expect normalized(each("sensor, time, value", ` "sensor" ,time,value `)) == ""
  expect normalized(` "Oslo, north" , "1890-01-01T00:00:00Z", "-20" `)
    == "\"Oslo, north\",1890-01-01T00:00:00Z,-20\n"
}

test "a no-break space is part of a sensor's name" {
  sensor = each("roof\u{a0}", "\u{a0}roof")
  expect parse(" {sensor} ,2024-07-01T14:00:00Z,1")?.sensor == sensor
}

test "a stray quote or a lone CR is refused, so no row after it is lost" {
  row = "2024-07-01T14:00:00Z,1"
  expect parse(each("a\"b,{row}", "\"a\" b,{row}", "a,{row}\rb,{row}")) fails :bad_cells
}

test "each mistake in a row is named" {
  expect parse([0xff]) fails :not_utf8
  expect parse(each("a,1", "a,2024-07-01T14:00:00Z,1,2", `"a,b,c`)) fails :bad_cells
  expect parse("{each("", " ", "a\u{1b}b")},2024-07-01T14:00:00Z,1") fails :bad_sensor
  expect parse(
    "a,{each("2024-07-01", "2023-02-29T00:00:00Z", "2024-07-01T14:00:00")},1"
  ) fails :bad_time
  expect parse("a,2024-07-01T14:00:00Z,{each("", "NaN", "0.0000001", "1e13")}") fails :bad_value
}

test "what's printed reads back the same" (value: Value, day: i16, micros: u32) {
  reading = Reading { time: Moment.epoch() + 24h * Int(day) + 1us * Int(micros), value }
  sensor = each("roof", "Tromsø", `a "b", c`, "sensor")
  expect parse(lines(sensor, [reading]).trim()) == Row { sensor, reading }
}

test "any line is read or refused" (line: List<u8>) {
  _ = parse(line) catch _ { none }
}
