// Tags, sizes and retries, whatever the request is.
import tasks
import server/scenarios { set_disk_fault, udp_connect_to, write_bytes }
import ../main { exchange, office, office_token, request, with_server }

with scenarios

test "a reply begins with its request's tag" {
  with_server(() => {
    expect exchange("office", "a-17 {office_token} order 1 1 LHD\n") == "a-17 ok\n"
    expect exchange("office", "a-18 {office_token} order 0 1 LHD") == "a-18 error bad car\n"
  })
}

test "a tag has 1 to 32 visible characters" {
  with_server(() => {
    longest = "t".repeat(32)
    expect exchange("office", "{longest} {office_token} order 1 1") == "{longest} ok\n"
    for tag in ["", "{longest}t", "t\nfit"] {
      expect exchange("office", "{tag} {office_token} order 1 1") == ""
    }
  })
}

test "a datagram in another protocol gets no reply, and nor does one of the server's own replies" {
  with_server(() => {
    expect exchange("stranger", [0, 1, 0, 0, 0x21, 0x12, 0xa4, 0x42]) == ""
    expect exchange("stranger", "t error bad command\n") == ""
    expect exchange("stranger", "t ok\n") == ""
  })
}

test "a datagram that's too long is dropped, and not cut short to a request that means less" {
  with_server(() => {
    longest = "t {office_token} order 1 1 LHD".pad_end(8_192)
    expect exchange("office", "{longest}S") == ""
    expect office("preview 1 seats") == "error unknown-car"
    expect exchange("office", longest) == "t ok\n"
  })
}

test "a retry that arrives while its request is being saved shares that one's reply" {
  with_server(() => {
    datagram = "t {office_token} order 1 1 LHD"
    udp_connect_to("office", 8090)
    set_disk_fault(:slow(1s))
    for _ in 0..3 {
      expect write_bytes("office", datagram, 100ms).bytes().is_empty()
    }

    expect exchange("office", "") == "t ok\n"
    expect exchange("office", "") == ""
    expect exchange("office", datagram) == "t ok\n"
  })
}

test "a sender's second request isn't taken for a retry of its first, even with the same tag" {
  with_server(() => {
    udp_connect_to("office", 8090)
    set_disk_fault(:slow(1s))
    for car in [1, 2] {
      _ = write_bytes("office", "t {office_token} order {car} 2", 100ms)
    }

    _ = tasks.sleep(15s)
    for car in [1, 2] {
      expect request("other", office_token, "order {car} 1") == "error stale 2"
    }
  })
}

test "a late reply isn't taken for the next request's" {
  with_server(() => {
    udp_connect_to("office", 8090)
    set_disk_fault(:slow(1s))
    expect write_bytes("office", "t {office_token} order 1 2", 100ms).bytes().is_empty()
    _ = tasks.sleep(15s)
    expect office("order 1 1") == "error stale 2"
  })
}
