// The operator's settings for requests.
import settings

pub data RequestSettings { public_url: Url, reply_period: Duration }

pub fn RequestSettings.from_settings() -> RequestSettings {
  public_url = settings.url("PUBLIC_URL") else fail settings.invalid("PUBLIC_URL", "is required")
  if Str(public_url).has('?') { fail settings.invalid("PUBLIC_URL", "can't have a query") }
  reply_period = settings.duration("REPLY_PERIOD") else (24h * 5)
  if not (1s <= reply_period <= 24h * 365) {
    fail settings.invalid("REPLY_PERIOD", "has to be from 1s to 365d")
  }

  RequestSettings { public_url, reply_period }
}
