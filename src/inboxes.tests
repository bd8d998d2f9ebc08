// Reading the mail that a scene's server has sent.
import server/scenarios { Checkpoint, OutgoingCall, checkpoint, wait }

pub type Inboxes { since: Checkpoint }

// Lets any mail that's on its way arrive, and leaves that out.
pub fn watch_mail() -> Inboxes {
  wait(5s)
  Inboxes { since: checkpoint() }
}

// Waits five seconds, and returns each mail that has come since the last look, sorted by reader.
pub fn Inboxes.arrived(edit self) -> List<OutgoingCall> {
  wait(5s)
  mails = @since.outgoing_calls("MAIL").sorted_by(mail => mail.header("to"))
  @since = checkpoint()
  mails
}

// The same, with each in a line, such as "ann, Left over: A (3 days); B (1 day, No owner)".
pub fn Inboxes.read(edit self) -> List<Text> { @arrived().map(in_brief) }

pub fn in_brief(mail: OutgoingCall) -> Text {
  paragraphs = mail.body.replace("\r\n", "\n")
    .trim()
    .split_text("\n\n")
    .map(it => it.lines().map(line => Text(line)))
  measures = paragraphs.filter(lines => lines.size > 1).map(lines => {
    expect lines[lines.size - 1].starts_with("https://app.example/measures/")
    facts = lines[1..lines.size - 1].map(line => line.replace("Left over for ", ""))
    if facts.is_empty() { copy lines[0] } else { "{lines[0]} ({facts.join(", ")})" }
  })

  "{mail.header("to").cut('@').0}, {mail.header("subject").cut(':').0}: {measures.join("; ")}"
}
