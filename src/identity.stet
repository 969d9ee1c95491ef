// How the relay identifies itself on the air.
pub const max_call_sign_bytes = 16

pub fn is_call_sign(bytes: [u8]) -> Bool {
  1 <= bytes.size <= max_call_sign_bytes
    and bytes.all(byte => byte is 'A'..='Z' | '0'..='9' | '/' | '-')
}

pub type CallSign = Text
  where is_call_sign(it.bytes), "has to be 1 to 16 characters, each from A to Z, 0 to 9, / or -"

// The call sign is due at each start, and again `interval` after it last went.
pub data Identity { call_sign: CallSign, interval: Duration }
