import time

const ann = Connection { id: "A", cap: 9, owner: "Ann Lee", email: "ann@home.test" }

fn noon(day: Int) -> Moment {
  (time.parse("2027-01-01T01:00:00Z") else panic("it's a timestamp")) + 24h * (day - 1)
}

fn notice(
  day: Int,
  level: Level,
  length: Duration = 1h,
  peak: events.Kilowatts = 10.25,
  cap: events.Kilowatts = 10,
) -> Notice {
  Notice { event: events.Event { start: noon(day), end: noon(day) + length, peak, cap }, level }
}

fn letter(connection: Connection, dues: Notices) -> smtp.Mail? {
  sender = smtp.Address.parse("compliance@grid.test") else panic("it's an address")
  sydney = zone.parse_posix("AEST-10AEDT,M10.1.0,M4.1.0/3") else panic("it's a zone")
  Letterhead { sender, zone: sydney }.write(connection, dues)
}

test "a warning names the start, end and peak, and the cap that applied then" {
  mail = letter(ann, [notice(4, :warning)]) else panic("the address is valid")
  expect mail.to.map(owner => copy owner.address.as_str()) == ["ann@home.test"]
  expect mail.subject == "Export cap warning for connection A"
  expect mail.text == """
    Dear Ann Lee,

    This email is about 1 event in which connection A
    exported more power to the grid than its cap allowed.

      Total length: 1 hour
      Highest peak: 10.25 kW

    This is a warning. Another breach within 30 days may lead to a
    disconnection notice.

    Event 1
      Start: 4 January 2027, 12:00:00 (UTC+11:00)
      End:   4 January 2027, 13:00:00 (UTC+11:00)
      Peak:  10.25 kW
      Cap:   10 kW

    Please have your installer check the inverter's export limit. If you think
    that this notice is wrong, reply to this email.

    """
}

test "a disconnection notice says that it is one, why, and which events are its grounds" {
  dues: Notices = [
    notice(4, :warning, 5m, 4, 3),
    notice(5, :disconnection, 2h, 12),
    notice(6, :warning),
  ]
  mail = letter(Connection { ..ann, owner: "" }, dues) else panic("the address is valid")
  expect mail.subject == "Export cap disconnection notice for connection A"
  expect mail.text == """
    Dear owner,

    This email is about 3 events in which connection A
    exported more power to the grid than its cap allowed.

      Total length: 3 hours 5 minutes
      Highest peak: 12 kW

    This is a disconnection notice. The connection may now be disconnected from
    the grid, on the grounds of each event that's marked as such below. A warning
    was sent to this address before that event began. In the 30 days before it
    began, the connection had another breach, and a warning or a disconnection
    notice was sent to this address. Any other event below is only warned about.

    Event 1 (warning only)
      Start: 4 January 2027, 12:00:00 (UTC+11:00)
      End:   4 January 2027, 12:05:00 (UTC+11:00)
      Peak:  4 kW
      Cap:   3 kW

    Event 2 (grounds for disconnection)
      Start: 5 January 2027, 12:00:00 (UTC+11:00)
      End:   5 January 2027, 14:00:00 (UTC+11:00)
      Peak:  12 kW
      Cap:   10 kW

    Event 3 (warning only)
      Start: 6 January 2027, 12:00:00 (UTC+11:00)
      End:   6 January 2027, 13:00:00 (UTC+11:00)
      Peak:  10.25 kW
      Cap:   10 kW

    Please have your installer check the inverter's export limit. If you think
    that this notice is wrong, reply to this email.

    """
}

test "the total length is exact, however long or short" {
  (length, words) = each(
    (30s, "1 minute"),
    (30m + 30s, "1 hour 1 minute"),
    (12h + 500ms, "24 hours 1 second"),
    (600h + 1m + 1s, "1,200 hours 2 minutes 2 seconds"),
    (1us, "2 microseconds"),
  )

  // The clocks go back during the second event, if it lasts 15 hours.
  dues: Notices = [notice(1, :warning, length), notice(93, :warning, length)]
  expect letter(ann, dues) is some(mail) and mail.text.contains("Total length: {words}\n")
}

test "there's no letter without exactly one valid address" {
  email = each("", "ann", "a@x.test, b@x.test", "a@x.test\r\nBcc: b@x.test")
  expect letter(Connection { ..ann, email }, [notice(4, :warning)]) is none
}
