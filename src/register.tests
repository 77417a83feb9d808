import ./samples { LineEnd }

fn with_heading(lines: Str) -> Register { parse("plot,owner,parts,rate\n{lines}") }

test "a plot's owners are kept in the order of their lines" {
  expect with_heading("4,Cole,1,0.5\n-1,Cole,3,0\n4,Ames,2,0.50") == Map.of_pairs([
    (
      4,
      Holding {
        rate: 0.5,
        shares: [Share { owner: "Cole", parts: 1 }, Share { owner: "Ames", parts: 2 }],
        first_line: 2,
      },
    ),
    (-1, Holding { rate: 0, shares: [Share { owner: "Cole", parts: 3 }], first_line: 3 }),
  ])
}

test "spaces around a field are dropped, and empty lines are skipped" {
  expect parse(
    "\u{feff}\n\"plot\", owner ,parts,rate \n\n  \n,,,\n 1 , \" de Wit \" ,\"2\", 3 \n\n"
  ) == with_heading("\n\n\n\n1,de Wit,2,3")
}

test "names are compared exactly" {
  expect with_heading("1,Ames,1,2\n1,ames,1,2\n1,Ämes,1,2\n1,A mes,1,2")[1].shares.size == 4
}

test "a bad line is refused, with its number and the reason" {
  bad_parts = "parts must be a whole number from 1 to 9223372036854775807"
  bad_rate = "the rate must be from 0 to 922337203685477.5807, with at most four decimal places"
  for (entry, reason) in [
    ("2,Cole,1", "it has 3 fields, not 4"),
    ("2,Hill, A.,1,3", "it has 5 fields, not 4"),
    ("2.0,Cole,1,3", "the plot isn't a whole number that fits in 64 bits"),
    ("2, ,1,3", "the owner is empty"),
    ("2,Cole,0,3", bad_parts),
    ("2,Cole,1.5,3", bad_parts),
    ("2,Cole,9223372036854775808,3", bad_parts),
    ("2,Cole,1,", bad_rate),
    ("2,Cole,1,-0.0001", bad_rate),
    ("2,Cole,1,0.00001", bad_rate),
    ("2,Cole,1,3.00000", bad_rate),
    ("2,Cole,1,1E3", bad_rate),
    ("2,Cole,1,\"1,000\"", bad_rate),
    ("2,Cole,1,922337203685477.5808", bad_rate),
    ("2,\"Cole,1,3", "a quote isn't closed"),
    ("01,\"Ames \",2,2.5", "Ames is listed twice for plot 1"),
    ("1,Cole,1,2.5001", "plot 1 already has a different rate, 2.5000"),
  ] {
    expect with_heading("1,Ames,1,2.5\n\n{entry}\n3,Dale,1,1\n") fails BadLine(bad)
      and bad == BadLine { line: 4, reason }
  }
}

test "a stray quote is refused where it stands" {
  entry = each("2,O\"Hara,1,3", "2,\"Mill\" Trust,1,3")
  expect with_heading("{entry}\n3,O\"Neil,1,1\n") fails BadLine { line: 2, .. }
}

test "a name that isn't UTF-8 is refused" {
  expect parse(concat(["plot,owner,parts,rate\n1,M", [0xfc], "ller,1,2\n"])) fails BadLine {
    line: 2,
    reason: "it isn't UTF-8, so save it as CSV UTF-8",
  }
}

test "the heading is needed, and may be all that there is" {
  expect with_heading("").is_empty()
  text = each("", "1,Ames,1,2", "plot,owner,rate,parts", "\"plot,owner\",parts,rate")
  expect parse(text) fails BadLine { line: 1, reason: "the heading must be plot,owner,parts,rate" }
}

table Filler | text: Str {
  comma      | ","
  quote      | "\""
  space      | " "
  accent     | "é"
}

// Each name has a line end inside it, so an entry takes two lines.
test "any name reads back, and lines are counted, however each one ends" (
  entries: List<(Filler, LineEnd, LineEnd)>,
) {
  var text = "plot,owner,parts,rate", names = List<Text>()
  for plot, (filler, inside, before) in entries {
    name = "a{filler.text}{inside.ending}b"
    text += "{before.ending}{plot},\"{name.replace("\"", "\"\"")}\",1,2"
    names.push(name)
  }

  expect parse(text).values().map(holding => holding.shares[0].owner) == names
  expect parse("{text}\rbad") fails BadLine { line, .. } and line == 2 + 2 * entries.size
}

test "any bytes are read or refused" (contents: List<u8>) {
  _ = parse(concat(["plot,owner,parts,rate\n", contents])) catch bad {
    expect bad.line >= 2
    return
  }
}
