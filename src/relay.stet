// Posts digests through the SMTP relay that the environment names.
import net
import settings
import server/mail
import ./delivery { Post }
import ./digests { Digest }
import ./letters
import ./site { Site }

pub type Mailer { relay: mail.Relay, site: Site }

// TLS is required, unless the relay is on this machine and takes no login.
pub fn Mailer.from_env(site: Site) -> Mailer {
  // This also rules out the library's SMTP=log, which would mark weeks reported with nothing sent.
  address = settings.peer("SMTP")
    else fail settings.invalid("SMTP", "has to be set to the mail relay's HOST:PORT")

  relay = if settings.has("SMTP_LOGIN") {
    mail.relay("SMTP").with_login_from_env("SMTP_LOGIN")
  } else if net.is_loopback(address.host) {
    mail.relay_plain("SMTP")
  } else {
    mail.relay("SMTP")
  }

  Mailer { relay, site }
}

pub Mailer is Post {
  fn send(self, digest: Digest) -> Post.send {
    // A digest counts as accepted only on the relay's word.
    claim if result is :accepted { mail.send returned :accepted(_) }
    claim before mail.send(_, letter, _) { letter == letters.compose(digest, @site) }

    // Once the relay has been told whose mail it is, no answer of its stops the other wardens'.
    claim if result is :relay_down(_) {
      last mail.send returned sent
        and sent is :retry(receipt) | :rejected(receipt) | :partly_accepted(receipt)
        and receipt.stage is :connect | :greeting | :hello | :tls | :sign_in | :reset | :sender
    }

    match mail.send(@relay, letters.compose(digest, @site), mail.Options {}) {
      :accepted(_) => :accepted
      // A second copy does less harm than a leak that nobody hears of, so this is tried again too.
      :outcome_unknown(_) => :not_accepted("the relay didn't confirm it, so it may arrive twice")
      :retry(receipt) | :rejected(receipt) | :partly_accepted(receipt) => {
        // The library blames the relay for any 530, but one may be about just this address.
        is_before_recipient =
          receipt.stage is not :invalid | :recipients | :data | :body | :end_of_data | :accepted
        if receipt.is_server_fault and is_before_recipient {
          :relay_down(explain(receipt))
        } else {
          :not_accepted(explain(receipt))
        }
      }
    }
  }
}

fn explain(receipt: mail.Receipt) -> Text {
  if receipt.connect_error is some(reason) { return "{reason}" }
  if receipt.code != 0 { return "{receipt.code} {receipt.message}" }
  "it broke off at the {receipt.stage} stage {receipt.message}".trim()
}
