import ./conditions { Limits }

const defaults = BinPlan { limits: Limits { max_humidity: 70, min_cooling: 5 } }

// The rows as they're written back, without the header, or else why the file is refused.
fn checked(file: [u8]) -> Text {
  bins = parse(file, defaults) catch e { return "{e}" }
  format(bins).trim_prefix("bin,mode,target,max_humidity,min_cooling\n")
}

test "a plan is read however a spreadsheet saves it" {
  file: Str = each(
    "bin,mode\nshed,off",
    "mode,bin\r\noff,shed\r\n",
    "\u{feff}\"bin\",\"mode\"\r\n\"shed\",\"off\"\r\n",
    "\u{feff} \"bin\" , mode \n \"shed\" ,\t\" off \" \r\n",
    "\u{feff}\n,,,\n  \nbin,mode\n\"\", \n,,,,\n \nshed\u{a0},off\n\n,\n",
  )
  expect checked(file) == "shed,off,,70.00,5.00\n"
}

test "names are kept exactly" {
  expect checked("bin\neast\nEast\n=Süd  2\n\"a \"\"b\"\"\nc\"\n") == """
    east,auto,,70.00,5.00
    East,auto,,70.00,5.00
    =Süd  2,auto,,70.00,5.00
    "a ""b""
    c",auto,,70.00,5.00

    """
}

test "a plan may have no rows" { expect checked("bin\n") == "" }

test "numbers may be at the ends of their options' ranges" {
  expect checked("min_cooling,max_humidity,target,bin\n0.01,0,-100,low\n200,100,100,high\n")
    == "low,auto,-100.00,0.00,0.01\nhigh,auto,100.00,100.00,200.00\n"
}

test "a bad value is refused with its line, whatever the bin's mode" {
  (column, value) = each(
    (Column.target, "100.01"),
    (:target, "-100.01"),
    (:target, "4.001"),
    (:target, "cold"),
    (:max_humidity, "100.01"),
    (:max_humidity, "-0.01"),
    (:max_humidity, "NaN"),
    (:min_cooling, "0"),
    (:min_cooling, "200.01"),
    (:min_cooling, "1e999"),
  )
  mode = each(Mode.all)
  expect checked("bin,mode,{column.name}\n\nnorth,{mode.name},{value}\n")
    == "line 3: its {column.name} is {value}, but has to be {column.rule}"
}

test "any other mistake is refused with its line, and the name or value at fault" {
  (file, message) = each(
    ("", "it's empty, so column bin is missing"),
    ("\nmode\noff\n", "line 2: column bin is missing"),
    ("Bin\nnorth\n", "line 1: column Bin is unknown"),
    ("bin,\nshed,off\n", `line 1: column "" is unknown`),
    ("bin,mode, mode\n", "line 1: column mode is repeated"),
    ("bin,mode\n ,off\n", "line 2: the bin is blank"),
    ("bin\r\nSüd\r\n\"a\r\nb\"\r\n\r\n\" Süd\"\r\n", `line 6: bin "Süd" is repeated`),
    ("bin,mode\nshed,Off\n", "line 2: its mode is Off, but has to be auto, off or manual"),
    ("mode,bin\noff\n", "line 2: it needs a cell for each column, 2 in all, and has 1"),
    ("bin,target\nnorth,4,5\n", "line 2: it needs a cell for each column, 2 in all, and has 3"),
    ("bin\nnorth\n\"shed\nsouth\n", "line 3: a quote isn't closed"),
  )
  expect checked(file) == message
}

test "a file in another encoding is refused" {
  expect checked(concat(["bin\nS", [u8(0xfc)], "d\n"])) == "line 2: it isn't UTF-8"
}

test "any plan that's written reads back the same, whatever the limits in the options" (
  rows: List<(Text, BinPlan)>,
  limits: Limits,
) {
  bins = Map.of(rows, ((name, bin_plan)) => ("<{name}>", bin_plan))
  read_back = parse(format(bins), BinPlan { limits })
  expect read_back == bins and read_back.keys() == bins.keys()
}

const scraps: [Str] = [",", ",", "\n", "\n", "\r", "\"", " ", "\u{feff}", "a", "b", "off", "4"]

test "any jumble is refused at one of its lines, or is a plan that can be written" (
  picks: List<u8>,
) {
  file = "bin,mode\n" + picks.map(pick => scraps[Int(pick) % scraps.size]).join("")
  bins = parse(file, defaults) catch e {
    expect e.line is some(line) and 2 <= line <= file.count("\n") + 1
    return
  }

  expect parse(format(bins), defaults) == bins
}
