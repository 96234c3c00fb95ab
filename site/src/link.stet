// A garden as text that is short enough for a link.
import bytes
import codec
import ./garden { Garden }

pub fn encode(garden: Garden) -> Text { codec.base64_url(bytes.encode(garden)) }

// Anyone can write a link, so this gives none unless the garden keeps all of its type's rules.
pub fn decode(code: Str) -> Garden? {
  bytes.try_decode<Garden>(try codec.from_base64_exact(code, codec.base64_url_safe))
}
