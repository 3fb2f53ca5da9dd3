expect parse("order 7 2 LHD 4A3") == :order(7, Order { version: 2, options: ["4A3", "LHD"] })
expect parse("order 7") fails :bad("command")
expect parse("order 1000000000000 1") fails :bad("car")
expect parse("order +7 1") fails :bad("car")
expect parse("order 7 0") fails :bad("version")
expect parse("order 7 18446744073709551615") fails :bad("version")
expect parse("order 7 1 lhd") fails :bad("option")

test "no datagram makes the parser panic" (datagram: List<u8>, command: Text) {
  _ = open_envelope(datagram)
  _ = parse(command) catch _ { return }
}
