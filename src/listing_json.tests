fn parsed(bins: Str) -> json.Doc {
  body = "\{\"clock\":\"2001-01-01T00:00:00Z\",\"bins\":{bins}\}"
  parse(web.Response { status: 200, body: body.into_bytes() })
}

// Each bit of `capitals` is for one letter.
fn each_non_number(capitals: u8) -> Text {
  var word: Text = each("", "+", "-")
  letters = each("nan", "inf", "infinity")
  for at in 0..letters.size {
    letter = letters[at..at + 1]
    if ((capitals >> at) & 1) == 1 { word.add(letter.upper_ascii()) } else { word.add(letter) }
  }

  word
}

test "in a bin's entry, any spelling of nan or infinity counts as NaN does" (capitals: u8) {
  word = each_non_number(capitals)
  south = each(
    `{"temperature":?,"age_seconds":0,"fan_on":true}`,
    `{"temperature":20,"age_seconds": ? ,"fan_on":true}`,
    `{"temperature":20,"age_seconds":0,"fan_on":?}`,
    `{"temperature":20,"age_seconds":0,"fan_on":true,"probes":[?,{"top":?}]}`,
    `{"note":"}}\"\\", /* " */ "temperature":?,"fan_on":true,}`,
    `?`,
  )
  bins = `{"south":` + south + `,"north":{"temperature":18.5,"age_seconds":60,"fan_on":false}}`
  expect parsed(bins.replace("?", word)).json() == parsed(bins.replace("?", "NaN")).json()
}

test "such a word is left alone in a bin's name" (prefix: Text, suffix: Text) {
  name = prefix + each("nan", `":inf,`, `\`) + suffix
  answer = parsed(`{` + json.encode(name) + `:{"temperature":nan}}`)
  expect answer.at("bins").at(name).json() == `{"temperature":null}`
}
