// Parses the bin service's listing, which isn't always strict JSON. A dead sensor can put NaN or
// stray bytes in its entry, and a bin can be listed twice. None of that may cost the other bins.
import json
import web

pub fn parse(response: web.Response) -> json.Doc {
  options = json.Options { allow_duplicates: true, keep_deeper_raw: true }
  json.parse_with(null_non_numbers(json.make_strict(response.lossy_text(), :null)), options)
}

// Turns each bare word for a value that's no number into null, but only inside "bins".
// `json.make_strict` knows just three spellings, and has to have dropped any comments already.
fn null_non_numbers(text: [u8]) -> List<u8> {
  var mended = List<u8>(), at = 0, depth = 0, is_in_bins = false
  while at < text.size {
    token = text[at..token_end(text, at)]
    at += token.size
    match token[0] {
      '{' | '[' => depth += 1
      '}' | ']' => depth -= 1
      '"' if depth == 1 => is_in_bins = json.try_decode<Text>(token.utf8_lossy()) == "bins"
      else => {}
    }

    mended.extend(
      if depth > 1 and is_in_bins and is_non_number(token) { "null".bytes } else { token }
    )
  }

  mended
}

const word_bytes = ascii_set_where(c => c is 'a'..='z' | 'A'..='Z' | '0'..='9' | '+' | '-' | '.')

// Where the string, the bare word or the single byte that begins at `start` ends.
fn token_end(text: [u8], start: Size) -> Size {
  require start < text.size
  claim start < result <= text.size

  if text[start] != '"' { return max(text.skip(start, word_bytes), start + 1) }
  var at = start + 1
  while at < text.size {
    if text[at] == '"' { return at + 1 }
    at += if text[at] == '\\' { 2 } else { 1 }
  }

  text.size
}

fn is_non_number(token: [u8]) -> Bool {
  word = if token.first() is some('+' | '-') { token[1..] } else { token }
  ["nan", "inf", "infinity"].any(name => word.equals_no_case_ascii(name))
}
