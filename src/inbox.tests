// How scenes read the mail that the server has handed to the relay since a checkpoint.
import server/scenarios { Checkpoint, wait }

// `to` is a name, and `at` is when it was handed over, in milliseconds.
pub data Email { to: Text, subject: Text, lines: List<Text>, at: Int }

// Oldest first.
fn all_emails(since: Checkpoint) -> List<Email> {
  since.outgoing_calls("MAIL").map(call => Email {
    to: call.text["MAIL ".size..].cut('@').0,
    subject: call.header("subject"),
    lines: call.body.lines().map(line => Text(line)),
    at: call.at,
  })
}

pub fn emails(since: Checkpoint, name: Str) -> List<Email> {
  all_emails(since).filter(email => email.to == name)
}

pub fn subjects(since: Checkpoint, name: Str) -> List<Text> {
  emails(since, name).map(email => email.subject)
}

// Lets the mail go out, and returns a name for each email whose subject starts that way, sorted.
pub fn recipients(since: Checkpoint, subject: Str = "") -> List<Text> {
  wait(20s)
  all_emails(since).filter(email => email.subject.starts_with(subject)).map(it => it.to).sorted()
}
