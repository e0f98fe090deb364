// Writes the email for a notice.
import smtp
import zone
import ./events { kilowatts_text }
import ./inputs { Connection }
import ./notices { Notice, Level, escalation_days }

// `zone` is the time zone in which owners are shown times.
pub data Letterhead { sender: smtp.Address, zone: zone.Zone }

// Returns none if the owner's address isn't valid.
pub fn Letterhead.write(self, connection: Connection, due: Notice) -> smtp.Mail? {
  claim (result is none) == (smtp.Address.parse_international(connection.email) is none)

  // It goes to the owner alone, and its subject says which kind of notice it is.
  claim if result is some(mail) {
    mail.to is [owner]
      and owner.address.as_str() == connection.email
      and mail.cc.is_empty()
      and mail.bcc.is_empty()
      and mail.subject == "Export cap {due.level.title} for connection {connection.id}"
  }

  address = try smtp.Address.parse_international(connection.email)
  text = """
    Dear {if connection.owner.is_empty() { "owner" } else { connection.owner }},

    Connection {connection.id} exported more power to the grid than its cap allows.

      Start: {@local_time(due.event.start)}
      End:   {@local_time(due.event.end)}
      Peak:  {kilowatts_text(due.event.peak)}
      Cap:   {kilowatts_text(due.event.cap)}

    {consequence(due.level)}

    Please have your installer check the inverter's export limit. If you think
    that this notice is wrong, reply to this email.

    """

  smtp.Mail {
    sender: smtp.Mailbox { name: "", address: @sender },
    to: [smtp.Mailbox { name: connection.owner, address }],
    subject: "Export cap {due.level.title} for connection {connection.id}",
    text,
  }
}

// The offset tells the two passes of an hour apart when the clocks go back.
fn Letterhead.local_time(self, moment: Moment) -> Text {
  @zone.format("%-d %B %Y, %H:%M:%S (UTC%:z)", moment)
}

fn consequence(level: Level) -> Text {
  match level {
    :warning => """
      This is a warning. Another breach within {escalation_days} days may lead to a
      disconnection notice.
      """
    :disconnection => """
      This is a disconnection notice. A warning was sent to this address before
      this breach began. In the {escalation_days} days before it began, the connection had
      another breach, and a warning or a disconnection notice was sent to this
      address. The connection may now be disconnected from the grid.
      """
  }
}
