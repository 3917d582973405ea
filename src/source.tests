import tasks

const header = "table,school,category,count\n"

fn refusal(text: Str) -> Text {
  _ = read_tables(text) catch e { return e.message }
  "accepted"
}

test "lines in any order become tables with totals" {
  tables = read_tables("{header}T,B,y,1\nU,A,x,7\nT,A,x,20\nT,A,y,300\nT,B,x,0\n")
  expect tables.map(each_table => each_table.names) == [
    Names { title: "T", schools: ["B", "A"], categories: ["y", "x"] },
    Names { title: "U", schools: ["A"], categories: ["x"] },
  ]
  expect tables[0].figures == [[1, 0, 1], [300, 20, 320], [301, 20, 321]]
  expect tables[1].figures == [[7, 7], [7, 7]]
}

test "a spreadsheet's export is read" {
  tables = read_tables("\u{feff}count,note,category,school,table\r\n007,,x,\"A, B\",T\r\n\r\n")
  expect tables[0].names.schools == ["A, B"] and tables[0].figures[0] == [7, 7]
}

test "a count has to be a whole number that fits" {
  count = each("", "-1", "+1", "1.0", " 1", "*", "1000000000", "99999999999999999999999")
  expect refusal("{header}T,A,x,{count}\n")
    == "line 2: the count isn't a whole number from 0 to 999,999,999"
}

test "the totals have to fit too" {
  expect refusal("{header}T,A,x,999999998\nT,B,x,1\n") == "accepted"
  expect refusal("{header}T,A,x,999999999\n{each("T,B,x,1", "T,A,y,1")}\n")
    == "T: the counts add up to more than 999,999,999"
}

test "a missing or repeated count is refused" {
  expect refusal("{header}T,A,x,1\nT,B,y,1\n") == "T: there's no count for A, y"
  expect refusal("{header}T,A,x,1\nT,A,x,1\n") == "line 3: there's already a count for A, x"
  expect refusal(each("", header)) == "there are no counts"
  expect refusal("table,school,count\nT,A,1\n") == "there's no column named category"
}

test "a name that would break the layout is refused" {
  expect refusal("{header},A,x,1\n") == "line 2: the table is blank"
  expect refusal("{header}T,\"A\nB\",x,1\n") == "line 2: the school has a control character"
  expect refusal("{header}T,A, x,1\n") == "line 2: the category begins or ends with a space"
  expect refusal("{header}T,TOTAL,x,1\n")
    == "line 2: the school is named Total, but totals are worked out and not given"
}

test "a row of totals is refused if a no-break space follows its name" {
  expect refusal("{header}T,A,x,3\nT,B,x,30\nT,Total\u{a0},x,33\n")
    == "line 4: the school is named Total, but totals are worked out and not given"
}

test "no blank character can disguise Total, though other words may go with it" {
  blanks = List
    .filled_by(0x10000, code => Char.of(u32(code)))
    .filter_map(char => char.map(found => "{found}"))
    .filter(text => text.is_blank())
  expect blanks.has("\u{a0}") and blanks.has("\u{200b}")

  for blank in blanks {
    for name in ["{blank}Total", "TOTAL{blank}", "{blank}{blank}total{blank}"] {
      expect read_tables("{header}T,\"{name}\",x,5\n") fails Invalid { .. }
      expect read_tables("{header}T,A,\"{name}\",5\n") fails Invalid { .. }
    }
  }

  expect refusal("{header}Total,Total Academy,Subtotal,5\n") == "accepted"
}

test "damaged input is read or refused, without a panic" (position: u16, new_byte: u8?) {
  var input = copy "{header}T,\"A\",x,1\nT,A,y,20\n".bytes
  index = Int(position) % input.size
  if new_byte is some(byte) { input[index] = byte } else { input.truncate(index) }
  _ = tasks.isolated(limits: tasks.Limits { cpu: :total(1s) }, () => refusal(input.utf8_lossy()))
}

// Each @ stands for a count.
const shape = "table,school,category,count\nT,A,x,@\nT,\"A\",y,@\nT,B,x,@\nT,B,y,@\n"

// Puts `damage` in place of up to `size` bytes, which are never a count's.
fn damaged(counts: [Str], at: Size, size: Size, damage: Str) -> Text {
  rest = shape[at..]
  cut = min(size, rest.find_or_end('@'))
  parts = "{shape[..at]}{damage}{rest[cut..]}".split('@').list()
  var text = copy parts[0]
  for index, count in counts { text.add("{count}{parts[index + 1]}") }
  text
}

const damages: List<Text> = [
  "",
  ",",
  "\"",
  "\r",
  "\n",
  " ",
  "-",
  "B",
  "\u{0}",
  "table,",
  "0\nT,A,x,1",
]

test "however the file is damaged, its refusal is the same for other counts" {
  var refusals = Set<Text>()
  for damage in damages {
    for at in 0..=shape.size {
      for size in 0..=2 {
        message = refusal(damaged(["1", "2", "30", "40"], at, size, damage))
        expect message == refusal(damaged(["3", "4", "77", "9"], at, size, damage))
        refusals.add(message)
      }
    }
  }

  // The damage reaches each mistake that the CSV reader can report of a text.
  kinds: List<csv.ErrorKind> = [
    :bare_quote,
    :text_after_quote,
    :unclosed_quote,
    :bare_cr,
    :wrong_cell_count,
    :duplicate_column,
  ]
  for kind in kinds {
    expect refusals.any(message => message.contains("{kind.message()}"))
  }

  expect refusals.any(message => message.contains("there's already a count"))
}

// Girls has no Birch, and Boys has its names in another order, with a category that nobody is in.
const by_sex = """
  table,school,category,count
  All,Alder,Below,12
  All,Alder,Meets,78
  All,Birch,Below,14
  All,Birch,Meets,50
  Girls,Alder,Below,3
  Girls,Alder,Meets,40
  Boys,Birch,Absent,0
  Boys,Birch,Meets,50
  Boys,Birch,Below,14
  Boys,Alder,Absent,0
  Boys,Alder,Meets,38
  Boys,Alder,Below,9
  Total,Alder,Below,3
  Total,Alder,Meets,40
  """

const sums_csv = "table,by,part\nAll,sex,Girls\nAll,sex,Boys\n"

fn sums_refusal(text: Str, counts_csv: Str = by_sex) -> Text {
  _ = read_sums(text, read_tables(counts_csv)) catch e { return e.message }
  "accepted"
}

test "lines with the same table and by make one sum, in the order of the file" {
  text = """
    \u{feff}part,note,by,table
    Boys,,sex,All
    Total,,Total,Girls
    Total,,again,All
    Girls,,sex,All
    Girls,,Total,Total
    Boys,,again,All
    """
  expect read_sums(text, read_tables(by_sex)) == [
    Sum { whole: 0, parts: [2, 1] },
    Sum { whole: 1, parts: [3] },
    Sum { whole: 0, parts: [3, 2] },
    Sum { whole: 3, parts: [1] },
  ]
}

test sums_refusal {
  "", by_sex                            => "there are no sums"
  "table,by,part\n", by_sex             => "there are no sums"
  "table,part\nAll,Girls\n", by_sex     => "there's no column named by"
  "{sums_csv}All,,Boys", by_sex         => "line 4: the by is blank"
  "{sums_csv}All,sex,Boys ", by_sex     => "line 4: the part begins or ends with a space"
  "{sums_csv}All,sex,Girls", by_sex     => "line 4: Girls is already a part of this sum"
  "{sums_csv}Everyone,sex,Boys", by_sex => "line 4: the counts have no table named Everyone"
  "{sums_csv}All,sex,girls", by_sex     => "line 4: the counts have no table named girls"
  "{sums_csv}All,itself,All", by_sex    => "line 4: All can't be its own part"
  "{sums_csv}All,girls,Girls", by_sex   => "All by girls doesn't add up at Alder / Below"
}

test "a sum that's off is refused with a school and a category, and no count" {
  expect sums_refusal(sums_csv) == "accepted"
  (from, to, place) = each(
    ("Boys,Birch,Meets,50", "Boys,Birch,Meets,51", "Birch / Meets"),
    ("Boys,Alder,Absent,0", "Boys,Alder,Absent,2", "Alder / Absent"),
    ("Boys,Birch", "Boys,Beech", "Birch / Below"),
  )
  expect sums_refusal(sums_csv, by_sex.replace(from, to)) == "All by sex doesn't add up at {place}"
}

test "damaged sums are read or refused, without a panic" {
  for damage in damages {
    for at in 0..sums_csv.size {
      expect sums_refusal("{sums_csv[..at]}{damage}{sums_csv[at + 1..]}") != ""
    }
  }
}
