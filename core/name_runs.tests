fn counted_up(name: Str) -> Text {
  var counter = Counter.new(name)
  counter.count_up()
  counter.name.utf8() else panic("only digits change")
}

test counted_up {
  "0"                    => "1"
  "99"                   => "100"
  "shard-9"              => "shard-10"
  "shard-0099"           => "shard-0100"
  "rack9-disk19.local"   => "rack9-disk20.local"
  "10.0.9.9"             => "10.0.9.10"
  "99999999999999999999" => "100000000000000000000"
  "é9é"                  => "é10é"
  "ash"                  => "ash"
  ""                     => ""
}

test "a name goes on counting after its number has grown" {
  var counter = Counter.new("a8.x")
  for number in 9..=1001 {
    counter.count_up()
    expect counter.name == "a{number}.x".bytes
  }
}

test "vacant slots don't end a run, and other names do" {
  names: List<Text?> = [none, "n8", none, "n10", "ash", none, "n13", "n14", "n14b"]
  expect runs_of(names) == [
    Run { first: "n8", followers: 2 },
    Run { first: "ash", followers: 1 },
    Run { first: "n13", followers: 1 },
    Run { first: "n14b", followers: 0 },
  ]
}

test "an empty name starts a run too" {
  names: List<Text?> = [none, ""]
  expect runs_of(names) == [Run { first: "", followers: 0 }]
}
