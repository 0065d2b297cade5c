import ../helpers { answers, last_answer }

test "a line that would drop a count breaks, and a total under it waits" {
  line = each(
    "2 movers, 4 hours at $35 an hour",
    "2 rooms, 3 nights at $79 a night",
    "two men 4 hours at $35 an hour",
    "2 movers, $35 an hour for 4 hours",
    "hotel: 2 rooms, 3 nights at $79",
  )
  expect answers("{line}\ntotal") == ["broken", "waiting"]
}

test last_answer {
  "2 movers x 4 hours at $35 an hour"       => "$280"
  "2 movers for 4 hours at $35 an hour"     => "$280"
  "2 movers: 4 hours at $120 an hour"       => "$480"
  "Motel 6, 3 nights at $79 a night"        => "$237"
  "2 movers, 4 hours $280"                  => "$280"
  "4 hours at $35 an hour to move 20 boxes" => "$140"
}
