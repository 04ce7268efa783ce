// What the server mails during a scene.
import server/scenarios { Checkpoint, checkpoint, last_as_reply, wait }

// `to` is the part of the address before the @, such as "ann".
pub data Mail { to: Text, body: Text }

pub fn Mail.first_line(self) -> Text { Text(@body.lines()[0]) }

// A mail about an account starts with its code, or with a link that ends in that.
pub fn Mail.code(self) -> Text {
  line = @first_line()
  Text(line.cut('#').1 else line)
}

// They're in order of their recipients, and then from the oldest on.
pub data Mailbag { all: List<Mail> }

// What a step causes, and nothing that an earlier one did.
pub fn mail_after(step: fn()) -> Mailbag {
  wait(1m)
  since = checkpoint()
  step()
  wait(1m)
  mail_since(since)
}

pub fn mail_since(since: Checkpoint) -> Mailbag {
  // Each call's text begins "MAIL ann@example.com".
  all = since.outgoing_calls("MAIL").map(call => Mail {
    to: Text(call.text["MAIL ".size..].cut('@').0),
    body: last_as_reply([copy call]).body,
  })

  Mailbag { all: all.sorted_by(mail => mail.to[..]) }
}

pub fn Mailbag.to(self, name: Str) -> List<Mail> { @all.filter(mail => mail.to == name) }

pub fn Mailbag.recipients(self) -> List<Text> { @all.map(mail => copy mail.to) }

// Such as "ann: Your sizes are ready."
pub fn Mailbag.news(self) -> List<Text> { @all.map(mail => "{mail.to}: {mail.first_line()}") }
