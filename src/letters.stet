// Writes the email for a connection's notices.
import smtp
import zone
import ./events { kilowatts_text }
import ./inputs { Connection }
import ./notices { Level, Notice, Notices, email_level, escalation_days }

// `zone` is the time zone in which owners are shown times.
pub data Letterhead { sender: smtp.Address, zone: zone.Zone }

// Returns none if the owner's address isn't valid.
pub fn Letterhead.write(self, connection: Connection, dues: Notices) -> smtp.Mail? {
  claim (result is none) == (smtp.Address.parse_international(connection.email) is none)

  // It goes to the owner alone, and its subject says which kind of notice it is.
  claim if result is some(mail) {
    mail.to is [owner]
      and owner.address.as_str() == connection.email
      and mail.cc.is_empty()
      and mail.bcc.is_empty()
      and mail.subject == "Export cap {email_level(dues).title} for connection {connection.id}"
  }

  address = try smtp.Address.parse_international(connection.email)
  level = email_level(dues)
  listed = List.filled_by(dues.size, index => @describe(index + 1, dues[index], level))
  text = """
    Dear {if connection.owner.is_empty() { "owner" } else { connection.owner }},

    {summary(connection.id, dues)}

    {consequence(level)}

    {listed.join("\n\n")}

    Please have your installer check the inverter's export limit. If you think
    that this notice is wrong, reply to this email.

    """

  smtp.Mail {
    sender: smtp.Mailbox { name: "", address: @sender },
    to: [smtp.Mailbox { name: connection.owner, address }],
    subject: "Export cap {level.title} for connection {connection.id}",
    text,
  }
}

fn summary(connection: Str, dues: Notices) -> Text {
  var total = 0s, peak = dues[0].event.peak
  for due in dues {
    total += due.event.end - due.event.start
    peak = max(peak, due.event.peak)
  }

  """
    This email is about {dues.size.with_noun("event", "events")} in which connection {connection}
    exported more power to the grid than its cap allowed.

      Total length: {length_text(total)}
      Highest peak: {kilowatts_text(peak)}
    """
}

// It's never rounded, and has no days, since one of those isn't always 24 hours.
fn length_text(length: Duration) -> Text {
  (hours, minutes) = (length / 1h, length / 1m % 60)
  (seconds, micros) = (length / 1s % 60, length.micros() % 1_000_000)
  var parts = List<Text>()
  if hours > 0 { parts.push(hours.with_noun("hour")) }
  if minutes > 0 { parts.push(minutes.with_noun("minute")) }
  if seconds > 0 { parts.push(seconds.with_noun("second")) }
  if micros > 0 { parts.push(micros.with_noun("microsecond")) }
  parts.join(" ")
}

table mark(email: Level, event: Level) -> Str {
  :warning       | _              => ""
  :disconnection | :warning       => " (warning only)"
  :disconnection | :disconnection => " (grounds for disconnection)"
}

// `level` is that of the whole email.
fn Letterhead.describe(self, number: Int, due: Notice, level: Level) -> Text {
  """
    Event {number.with_commas()}{mark(level, due.level)}
      Start: {@local_time(due.event.start)}
      End:   {@local_time(due.event.end)}
      Peak:  {kilowatts_text(due.event.peak)}
      Cap:   {kilowatts_text(due.event.cap)}
    """
}

// The offset tells the two passes of an hour apart when the clocks go back.
fn Letterhead.local_time(self, moment: Moment) -> Text {
  @zone.format("%-d %B %Y, %H:%M:%S (UTC%:z)", moment)
}

fn consequence(level: Level) -> Text {
  match level {
    :warning => """
      This is a warning. Another breach within {escalation_days} days may lead to a
      disconnection notice.
      """
    :disconnection => """
      This is a disconnection notice. The connection may now be disconnected from
      the grid, on the grounds of each event that's marked as such below. A warning
      was sent to this address before that event began. In the {escalation_days} days before it
      began, the connection had another breach, and a warning or a disconnection
      notice was sent to this address. Any other event below is only warned about.
      """
  }
}
