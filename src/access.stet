// Tells who sent a request, by its token.
import settings
import sha256
import server/config

// Guesses can't be slowed down by sender, since a datagram's sender can be forged. So a token has
// to be too long to guess.
const min_token_size = 16
const max_token_size = 128

pub type Role = station | office

// Only the tokens' hashes are kept.
pub type Tokens { station: [u8; 32], office: [u8; 32] }

pub fn looks_like_token(word: [u8]) -> Bool {
  min_token_size <= word.size <= max_token_size and word.all(c => c is '!'..='~')
}

pub fn tokens_from_env() -> Tokens {
  station = hash_of(settings.secret("STATION_TOKEN")) else fail config.exit_error(
    2,
    "STATION_TOKEN must be 16 to 128 ASCII characters, with no spaces",
  )
  office = hash_of(settings.secret("OFFICE_TOKEN")) else fail config.exit_error(
    2,
    "OFFICE_TOKEN must be 16 to 128 ASCII characters, with no spaces",
  )
  if station == office {
    fail config.exit_error(2, "STATION_TOKEN and OFFICE_TOKEN must differ")
  }

  Tokens { station, office }
}

fn hash_of(setting: settings.Secret?) -> [u8; 32]? {
  token = (try setting).expose()
  if looks_like_token(token) { sha256.sha256(token) } else { none }
}

pub fn Tokens.role_of(self, token: Str) -> Role? {
  // A token is recognized just when all of its hash is that of the role's token.
  claim (result == :station) == (sha256.sha256(token) == @station)
  claim (result == :office) == (sha256.sha256(token) == @office and @office != @station)

  hash = sha256.sha256(token)
  if sha256.constant_time_eq(hash, @station) { return :station }
  if sha256.constant_time_eq(hash, @office) { return :office }
  none
}
