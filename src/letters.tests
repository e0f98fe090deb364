import time

const ann = Connection { id: "A", cap: 9, owner: "Ann Lee", email: "ann@home.test" }

fn letter(connection: Connection, level: Level) -> smtp.Mail? {
  sender = smtp.Address.parse("compliance@grid.test") else panic("it's an address")
  sydney = zone.parse_posix("AEST-10AEDT,M10.1.0,M4.1.0/3") else panic("it's a zone")
  start = time.parse("2027-01-04T00:30:00Z") else panic("it's a timestamp")
  event = events.Event { start, end: start + 1h, peak: 10.25, cap: 10 }
  Letterhead { sender, zone: sydney }.write(connection, Notice { event, level })
}

test "a warning names the start, end and peak, and the cap that applied then" {
  mail = letter(ann, :warning) else panic("the address is valid")
  expect mail.to.map(owner => copy owner.address.as_str()) == ["ann@home.test"]
  expect mail.subject == "Export cap warning for connection A"
  expect mail.text == """
    Dear Ann Lee,

    Connection A exported more power to the grid than its cap allows.

      Start: 4 January 2027, 11:30:00 (UTC+11:00)
      End:   4 January 2027, 12:30:00 (UTC+11:00)
      Peak:  10.25 kW
      Cap:   10 kW

    This is a warning. Another breach within 30 days may lead to a
    disconnection notice.

    Please have your installer check the inverter's export limit. If you think
    that this notice is wrong, reply to this email.

    """
}

test "a disconnection notice says that it is one, and why" {
  mail = letter(Connection { ..ann, owner: "" }, :disconnection) else panic("the address is valid")
  expect mail.subject == "Export cap disconnection notice for connection A"
  expect mail.text.starts_with("Dear owner,")
  expect mail.text.contains("""
    This is a disconnection notice. A warning was sent to this address before
    this breach began. In the 30 days before it began, the connection had
    another breach, and a warning or a disconnection notice was sent to this
    address. The connection may now be disconnected from the grid.
    """)
}

test "there's no letter without exactly one valid address" {
  email = each("", "ann", "a@x.test, b@x.test", "a@x.test\r\nBcc: b@x.test")
  expect letter(Connection { ..ann, email }, :warning) is none
}
