import ./lines { LineId, Rule }

fn pick(number: Int) -> Pick {
  Pick {
    id: LineId { change: "EC-1", number },
    rule: Rule { part: "CLIP", quantity: 1, tool: "-", condition: none },
  }
}

test "a stop lists its first 50 problems, with the first 10 rules of each" {
  picks = List.filled_by(11, i => pick(i + 1))
  problems = List.filled_by(51, i => Problem.at_position("trim", "p{i + 1}", :not_required(picks)))
  ids = "EC-1/1 EC-1/2 EC-1/3 EC-1/4 EC-1/5 EC-1/6 EC-1/7 EC-1/8 EC-1/9 EC-1/10"
  listed = List.filled_by(50, i => "\nnot-required trim p{i + 1} {ids}").join("")
  expect answer("fit", 7, "seats", :stop(problems)) == "stop 7 seats 50{listed}"
}
