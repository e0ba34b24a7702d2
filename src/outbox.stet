// Sends mail from a job, through the operator's relay.
import error
import settings
import smtp
import server/jobs
import server/mail

pub type Outbox { relay: mail.Relay, sender: smtp.Address }

pub fn Outbox.from_settings() -> Outbox {
  sender = settings.parsed("MAIL_FROM", smtp.Address.parse, "an email address")
    else fail settings.invalid("MAIL_FROM", "is required")
  var relay = mail.relay("SMTP") catch _ {
    fail settings.invalid(
      "SMTP",
      "has to be HOST:PORT, or log if the server has no public name or address",
    )
  }

  if settings.has("SMTP_LOGIN") { relay = relay.with_login_from_env("SMTP_LOGIN") }
  Outbox { relay, sender }
}

pub data Letter { subject: Text, text: Text }

pub const until_accepted = jobs.Options { give_up: :not_ever }

// Fails unless the relay accepts the letter. Every try at one letter needs the same `key`, which
// becomes its Message-ID, so that a mailbox can drop a second copy.
pub fn Outbox.send(self, key: Str, to: Str, letter: Letter) {
  claim if succeeds {
    any mail.try_send_smtp(_, sent_key, sent, _, _) returned verdict {
      verdict is :done(_)
        and sent_key == key
        and sent.text == letter.text
        and sent.to is [recipient]
        and smtp.Address.parse(to) == recipient.address
    }
  }

  address = smtp.Address.parse(to) else panic("an address is checked before it's stored")
  verdict = mail.try_send_smtp(@relay, key, smtp.Mail {
    sender: smtp.Mailbox { name: "Bridge Owner Consents", address: @sender },
    to: [smtp.Mailbox { name: "", address }],
    subject: letter.subject,
    text: letter.text,
  })

  match verdict {
    // Even a mail that's refused for good is kept, since staff can correct its address.
    :give_up(reason, _) => fail put_off(key, reason)

    // The relay has deferred or refused it. A broken connection asks for no wait.
    :retry(reason) if reason.wait() > 0s => fail put_off(key, reason)
    else => jobs.require_sent(verdict)
  }
}

// A queue slows down for everyone while its tries fail, so one mail's refusal mustn't count as a
// failure. The queue doesn't log it then.
fn put_off(key: Str, reason: error.Error) -> error.Error {
  Log.line("mail: {key} will be tried again in five minutes: {reason}")
  jobs.again_in(5m)
}
