// A mail relay for scenarios that checks the login, which a scene's own relay doesn't.
import codec
import net
import streams
import tasks

const port: net.Port = 2587

pub const address = "127.0.0.1:{port}"

pub port Transcript {
  note(command: Str)
}

// Returns which of these commands the relay has been sent, in order.
pub fn heard(wanted: [Str]) -> List<Text> {
  Transcript.note.calls.map(call => call.args.command).filter(command => wanted.has(command))
}

// The relay gives no reply to a command that begins with `command`.
pub data Silence { command: Text, hangs_up: Bool = false }

// It takes email only from the user "officer" with the password "s3cret", after STARTTLS.
pub fn serve(offers_tls: Bool, silence: Silence? = none) {
  listener = net.listen("127.0.0.1", port) catch _ { panic("the port is free") }
  tasks.workers(
    max_tasks: 1,
    () => listener.next_client(),
    client => {
      talk(client, offers_tls, silence) catch _ {}  // The tool may hang up at any time.
    },
  )
}

fn talk(client: net.Conn, offers_tls: Bool, silence: Silence?) {
  var lines = streams.LineReader.new(1000), is_secure = false, is_signed_in = false
  client.add("220 relay.test\r\n")
  while client.next_line(edit lines) {
    words = lines.line().utf8_lossy().words().map(word => copy word)
    Transcript.note(words[0])
    if silence is some(fault) and lines.line().starts_with(fault.command) {
      if fault.hangs_up { return }
      continue
    }

    reply = match words {
      ["EHLO", _] if offers_tls and not is_secure => "250-relay.test\r\n250 STARTTLS"
      ["EHLO", _] => "250-relay.test\r\n250 AUTH PLAIN"
      ["STARTTLS"] => {
        is_secure = true  // A scene's TLS passes the bytes as they are.
        "220 go on"
      }
      ["AUTH", "PLAIN", login] => {
        is_signed_in = is_secure and login == codec.base64("\u{0}officer\u{0}s3cret")
        if is_signed_in { "235 welcome" } else { "535 wrong password" }
      }
      ["QUIT"] => return
      _ if not is_signed_in => "530 sign in first"
      ["DATA"] => {
        client.add("354 go on\r\n")
        while client.next_line(edit lines) and lines.line() != ".".bytes {}
        "250 queued"
      }
      else => "250 ok"
    }

    client.add("{reply}\r\n")
  }
}
