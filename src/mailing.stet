// The settings for sending mail.
import net
import settings
import smtp
import server/mail

// `site` is the address that links in mail begin with. It has no slash at its end.
pub data Mailing { sender: smtp.Address, site: Text }

pub fn from_settings(public_url: Url?, port: net.Port) -> Mailing {
  sender = smtp.Address.parse(Env.get("MAIL_FROM") else "")
    else fail settings.invalid("MAIL_FROM", "it has to be an email address")
  site = if public_url is some(url) { "{Str(url)}" } else { "http://localhost:{port}" }
  Mailing { sender, site: site.trim_suffix("/") }
}

pub fn relay() -> mail.Relay {
  smtp_relay = mail.relay("SMTP")
  if settings.has("SMTP_LOGIN") { smtp_relay.with_login_from_env("SMTP_LOGIN") } else { smtp_relay }
}
