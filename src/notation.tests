import ./builders { sections }

test parse_number {
  "0"                    => 0
  "4294967295"           => 4_294_967_295
  "4294967296"           => none
  "99999999999999999999" => none
  "-1"                   => none
  ""                     => none
}

test parse_run {
  "3"     => sections(3, 3)
  "3-5"   => sections(3, 5)
  "5-3"   => none
  "3-"    => none
  "3-4-5" => none
}

test parse_length {
  "600m" => 600
  "0m"   => none
  "600"  => none
  "1km"  => none
}

test parse_speed {
  "15km/h" => 15_000_000
  "10mph"  => 16_093_440
  "0mph"   => none
  "15"     => none
}

test parse_duration {
  "1h30min15s" => 5415
  "90min"      => 5400
  "0s"         => 0
  "30min1h"    => none
  "1h30"       => none
  "20m"        => none
  "1.5h"       => none
  ""           => none
}

test "a route's stops may have unloading times" {
  expect parse_route("1,6(40min),1") is some(route)
    and route == [Stop { section: 1 }, Stop { section: 6, unloading: 2400 }, Stop { section: 1 }]
  expect parse_route(each("", "1,", "1,,2", "6(40min", "6()", "(1s)", "6(1s)x")) is none
}

test parse_time_of_day {
  "00:00"       => 0
  "23:59:59"    => 86_399
  "24:00"       => none
  "01:60"       => none
  "01:00:60"    => none
  "01:5"        => none
  "0100"        => none
  "01:00:00:00" => none
}

test show_time {
  84_600, 0       => "23:30:00"
  84_600, 1865    => "00:01:05"
  84_600, 86_399  => "23:29:59"
  84_600, 86_400  => "23:30:00+1d"
  84_600, 180_000 => "01:30:00+2d"
}

test show_duration {
  0    => "0s"
  60   => "1min"
  3605 => "1h 5s"
  5415 => "1h 30min 15s"
}

test "a time that's shown reads back the same" (start: TimeOfDay, elapsed: TimeOfDay) {
  expect parse_time_of_day(show_time(start, elapsed)).map(time => time_since(start, time))
    == elapsed
}

test "a duration that's shown reads back the same" (duration: u32) {
  expect parse_duration(show_duration(duration).replace(" ", "")) == duration
}
