test MaxGap.read {
  "0"        => MaxGap { region: none, limit: 0 }
  "25000000" => MaxGap { region: none, limit: 25_000_000 }
  "上面=500" => MaxGap { region: "上面", limit: 500 }
  "z=0=500"  => MaxGap { region: "z=0", limit: 500 }
}

test "a limit is a whole number from 0 to 25000000" {
  number = each("", "-1", "+1", "1.0", "1e3", " 1", "25000001", "99999999999999999999", "5mm")
  expect MaxGap.read("{each("", "base=")}{number}") is none
}

fn base_limit(values: Str) -> Limit? {
  limit_for("base", values.words().map(value => MaxGap.read(value) else panic("it's valid")))
}

test base_limit {
  ""                  => none
  "wall=1"            => none
  "1 wall=2"          => 1
  "1 2"               => 2
  "base=1 2"          => 1
  "2 base=3"          => 3
  "base=1 2 base=0 3" => 0
}
