import ./plant

fn outlooks_after(commands: Str, station: Name, numbers: [CarNumber]) -> List<Outlook> {
  state = plant.example_with(commands)
  at_station(state, station, numbers.map(number => car(state, number)))
}

fn loom(number: Name) -> Outlook {
  :parts([Part { position: "seat-loom", number, quantity: 1, tool: "-" }])
}

test "each car gets the lines that are in force for it, and not the previous car's" {
  orders = List.filled_by(5, i => "order {i + 1} 1 HEATED LHD").join("\n")
  expect outlooks_after("{orders}\nrelease EC-7 1 lines 4 from 3 through 4", "wiring", [
    1, 2, 3, 4, 5,
  ]) == [loom("LOOM-A"), loom("LOOM-A"), loom("LOOM-B"), loom("LOOM-B"), loom("LOOM-A")]
}

test "cars that share their lines keep their own options" {
  expect outlooks_after("order 1 1 HEATED\norder 2 1", "wiring", [1, 2])
    == [loom("LOOM-A"), :parts([])]
}

test "a stop gives the station's first problem" {
  commands = """
    order 1 1 HEATED RHD
    line EC-1 1 seats rear required
    line EC-1 2 seats clip fit CLIP 1 -
    release EC-1 1 lines 2 from 1
    """
  expect outlooks_after(commands, "seats", [1]) == [:stop("not-required seats clip EC-1/2")]
}

test "a station knows nothing of a car with no order, or with no line in force there" {
  commands = "order 2 1\norder 3 1\nrelease base 2 lines 8 from 1 through 2"
  expect outlooks_after(commands, "wiring", [1, 2, 3]) == [:unknown, :parts([]), :unknown]
  expect outlooks_after(commands, "wiring", []) == []
}
