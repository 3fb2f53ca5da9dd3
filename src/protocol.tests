expect parse("order 7 2 LHD 4A3")
  == :update(:order(7, Order { version: 2, options: ["4A3", "LHD"] }))

expect parse("order 7") fails :bad("command")
expect parse("order 1000000000000 1") fails :bad("car")
expect parse("order +7 1") fails :bad("car")
expect parse("order 7 0") fails :bad("version")
expect parse("order 7 18446744073709551615") fails :bad("version")
expect parse("order 7 1 lhd") fails :bad("option")

expect parse("cancel 7 2") == :update(:cancel(7, 2))
expect parse("cancel 7") fails :bad("command")
expect parse("cancel 0 2 LHD") fails :bad("command")
expect parse("cancel 1000000000000 two") fails :bad("car")
expect parse("cancel 7 0") fails :bad("version")

fn action_of(text: Str) -> Action {
  :line(_, line) = parse("line EC-1 4 seats driver {text}") else panic("it's a line")
  line.action
}

expect parse("line EC-1 4 seats driver required") == :line(
  LineId { change: "EC-1", number: 4 },
  Line { place: Place { station: "seats", position: "driver" }, action: :required(none) },
)

expect action_of("required when not CARGO") == :required(:negated(:has("CARGO")))

expect action_of("fit 8W0.881 2 45Nm when LHD")
  == :fit(Rule { part: "8W0.881", quantity: 2, tool: "45Nm", condition: :has("LHD") })

expect action_of("retire base/7") == :retire(LineId { change: "base", number: 7 })
expect action_of("retire base") fails :bad("target")
expect action_of("retire base/7 when LHD") fails :bad("action")
expect action_of("fit P 0 -") fails :bad("quantity")
expect action_of("fit P 1 when LHD") fails :bad("condition")
expect action_of("required when") fails :bad("condition")
expect parse("line EC/1 4 seats driver required") fails :bad("change")
expect parse("line EC-1 0 seats driver required") fails :bad("line")

expect parse("release EC-1 2 lines 3 from 4 through 4")
  == :update(:release("EC-1", 2, 3, Span { first: 4, last: 4 }))

expect parse("release EC-1 2 lines 3 from 5 through 4") fails :bad("cars")
expect parse("release EC-1 2 lines 3 from 5 through") fails :bad("cars")
expect parse("release EC-1 2 lines 0 from 5") fails :bad("line")

test "a condition may take 800 bytes" {
  expect action_of("required when {"A or ".repeat(159)}ABCDE") is :required(_)
  expect action_of("required when {"A or ".repeat(159)}ABCDEF") fails :bad("condition")
}

test "a name or a code of 33 characters is refused, and not cut short to another" {
  expect parse("ask 1 {"s".repeat(32)}") == :ask(1, "s".repeat(32))
  expect parse("ask 1 {"s".repeat(33)}") fails :bad("station")
  expect parse("order 1 1 {"A".repeat(33)}") fails :bad("option")
}

test "every code of a long order is kept" {
  codes = List.filled_by(2_000, i => i.hex(3).upper_ascii())
  :update(:order(_, order)) =
    parse("order 1 1 {codes.reversed().join(" ")}") else panic("it's an order")
  expect order.options.join(" ") == codes.join(" ")
}

test "a token has 16 to 128 characters" {
  size = each(15, 16, 128, 129)
  expect (open_envelope("t {"x".repeat(size)} ask 1 seats") is not none) == (16 <= size <= 128)
}

test "no datagram makes the parser panic" (datagram: List<u8>, command: Text) {
  _ = open_envelope(datagram)
  _ = parse(command) catch _ { return }
}

fn tried_in(command: Str) -> List<Update> {
  :preview(_, _, tried) = parse(command) else panic("it looks ahead")
  tried
}

test "each `if` begins a tried request, unless it's the name of a station or a change" {
  expect parse("preview 1 if") == :preview(1, "if", [])
  expect tried_in("preview 1 if if withdraw if 2 if order 7 1 if release if 3 lines 1 from 4") == [
    :withdraw("if", 2),
    :order(7, Order { version: 1, options: [] }),
    :release("if", 3, 1, Span { first: 4, last: names.max_car_number }),
  ]
}

test "eight requests may be tried, and no more" {
  expect tried_in("preview 1 seats{" if withdraw EC-1 1".repeat(8)}").size == 8
  expect parse("preview 1 seats{" if withdraw EC-1 1".repeat(9)}") fails :bad("command")
}

test "only an order, a cancellation, a release or a withdrawal may be tried" {
  tail = each("", "if", "withdraw", "ask 1 seats", "preview 0 seats", "line EC-1 1 a b nonsense")
  expect parse("preview 1 seats if {tail}") fails :bad("command")
}

test "a cancellation may be tried, as one of the eight" {
  expect tried_in("preview 1 seats if cancel 7 2 if withdraw if 1")
    == [:cancel(7, 2), :withdraw("if", 1)]
  expect parse("check from 1{" if order 7 1".repeat(8)} if cancel 7 2") fails :bad("command")
  expect parse("check from 1 if cancel 7 if cancel 7 2") fails :bad("command")
}

expect parse("preview 1 seats withdraw EC-1 1") fails :bad("command")
expect parse("preview 1 seats if withdraw EC-1 1 if") fails :bad("command")
expect parse("preview 1 seats if release EC-1 1 lines 1 from 5 through 4") fails :bad("cars")
expect parse("ask 1 seats if withdraw EC-1 1") fails :bad("command")
expect parse("order 1 1 if withdraw EC-1 1") fails :bad("option")

expect parse("check from 3") == :check(Span { first: 3, last: names.max_car_number }, [])

expect parse("check from 3 through 3 if withdraw if 1")
  == :check(Span { first: 3, last: 3 }, [:withdraw("if", 1)])

expect parse("check") fails :bad("cars")
expect parse("check from 3 through if withdraw EC-1 1") fails :bad("cars")
expect parse("check from 0") fails :bad("car")
expect parse("check from 1 if") fails :bad("command")
