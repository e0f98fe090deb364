// Sends email through the SMTP relay that the environment names.
import error
import settings
import smtp
import server/mail
import ./sending { Mailer, Reply }

// `unanswered` is the last email's address, if the relay gave no reply and didn't take it.
pub unique type Relay { session: mail.Session, unanswered: Text? = none }

// Nothing connects until the first email is sent.
pub fn from_settings(uses_tls: Bool) -> Relay {
  // This also refuses SMTP=log, with which the library only prints each email and calls it sent.
  if settings.peer("SMTP") is none { fail error.other("set SMTP to the mail relay's HOST:PORT") }

  var relay = if uses_tls { mail.relay("SMTP") } else { local_relay() }
  if settings.has("SMTP_LOGIN") { relay = relay.with_login_from_env("SMTP_LOGIN") }
  Relay { session: mail.new_session(relay, mail.Options {}) }
}

fn local_relay() -> mail.Relay {
  mail.relay_plain("SMTP") catch _ {
    fail error.other("--no-tls is only for a relay on this machine, and SMTP names another")
  }
}

pub fn Relay.close(edit self) { @session.close() }

pub Relay is Mailer {
  fn send(edit self, message: smtp.Mail) -> Mailer.send {
    claim mail.Session.send.calls.size <= 1
    claim before mail.Session.send(_, sent) { sent == message }

    // An email that may have been sent is never reported as unsent, or as sent.
    claim (result is :ok(:accepted)) == (last mail.Session.send returned :accepted(_))
    claim (result is :ok(:refused(_) | :unavailable(_)))
      == (last mail.Session.send returned :rejected(_) | :retry(_))

    outcome = @session.send(message)
    to = message.to[0].address.as_str()

    // Silence may be about one address. If the next one gets it too, it's the relay's own trouble.
    was_silent_to_another = @unanswered is some(other) and other != to
    @unanswered = if is_unanswered(outcome) { to } else { none }
    :ok(reply_to(outcome, was_silent_to_another and is_unanswered(outcome)))
  }
}

fn is_unanswered(result: mail.SendResult) -> Bool {
  result is :retry(receipt) and receipt.code == 0
}

fn reply_to(result: mail.SendResult, has_gone_silent: Bool) -> Reply {
  match result {
    :accepted(_) => :accepted
    :partly_accepted(_) => panic("a notice has one recipient")
    :outcome_unknown(receipt) => :unknown(explain(receipt))
    :rejected(receipt) | :retry(receipt) => {
      if receipt.is_server_fault or has_gone_silent {
        :unavailable(explain(receipt))
      } else {
        :refused(explain(receipt))
      }
    }
  }
}

fn explain(receipt: mail.Receipt) -> Text {
  if receipt.connect_error is some(reason) { return reason.unquoted() }

  // The library gives up after the relay's "250" if that doesn't list a feature that it needs.
  if receipt.code == 250 {
    return "it doesn't offer something that's needed, such as TLS, a login or non-ASCII addresses"
  }

  if receipt.code != 0 { return "{receipt.code} {receipt.message}" }
  if not receipt.message.is_empty() { return receipt.message }
  "no usable reply at the SMTP step {receipt.stage.name}"
}
