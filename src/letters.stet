// What every email about a collection shares: who may get one, and the link at its end.
import smtp
import ./mail_settings { Mailer }
import ./state { database, Seat }

// Returns none if they've left the collection, or their account is disabled.
pub fn compose(mailer: Mailer, site_url: Href, to: Seat, subject: Str, text: Str) -> smtp.Mail? {
  if not database.state().contributors.has(to) { return none }
  member = try database.members().get(to.1)
  if member.disabled { return none }
  address = try smtp.Address.parse_international(member.name)
  link: Href = "{site_url}/collections/{to.0}"
  smtp.Mail {
    sender: smtp.Mailbox { name: "Chip In", address: mailer.sender },
    to: [smtp.Mailbox { name: "", address }],
    subject,
    text: "{text}\n\n{link}\n",
  }
}
