import ./notes_csv { mistakes_in, notes_in }

type Mark = blank | word | ditto | opening_quote | inches | two_lines
type ColumnAt = Int where 0 <= it <= 3

table comment_with(mark: Mark) -> Str {
  :blank         => ""
  :word          => "torn"
  :ditto         => "\""
  :opening_quote => "\"torn"
  :inches        => "5\""
  :two_lines     => "\"torn, folded;\nfrom the Echo's office\""
}

type PaperCell = right | misspelled | blank

table paper_with(cell: PaperCell) -> Str {
  :right      => "Echo"
  :misspelled => "Ecko"
  :blank      => ""
}

fn row_with(comment: Str, place: ColumnAt, cells: [Text], separator: Str) -> Text {
  var row = copy cells
  row.insert(place, comment)
  row.join(separator) + "\n"
}

test "whatever the comments, each row gives a note or else the file is refused" (
  marks: [Mark; 4],
  place: ColumnAt,
) {
  separator = each(",", ";", "\t")
  var text = row_with("comment", place, ["file", "paper", "number"], separator)
  for number, mark in marks {
    text.add(row_with(comment_with(mark), place, ["{number}.jpg", "echo", "{number}"], separator))
  }

  notes = notes_in(text) catch _ {
    expect marks.any(mark => mark is :ditto | :opening_quote | :inches)
    return
  }

  expect notes.map(note => "{note.file else ""} {note.number else -1}")
    == ["0.jpg 0", "1.jpg 1", "2.jpg 2", "3.jpg 3"]
}

test "a ditto mark that takes in a row is named, whatever that row holds" (
  paper: PaperCell,
  comment_at: ColumnAt,
  opens_at: ColumnAt,
  closes_at: ColumnAt,
) {
  separator = each(",", ";", "\t")
  var first: List<Text> = ["a.jpg", "Echo", "1"], second: List<Text> = ["", paper_with(paper), "2"]
  first.insert(comment_at, "")
  second.insert(comment_at, "")
  first[opens_at] = each("\"", "\"  ")
  second[closes_at] = "\""
  text = row_with("comment", comment_at, ["file", "paper", "number"], separator)
    + "{first.join(separator)}\n{second.join(separator)}\n"
  expect mistakes_in(text.replace("\n", each("\n", "\r\n")))
    == ["2: a quote takes in another row; is it a ditto mark?"]
}

test "two ditto marks in one row don't hide the date between them" {
  expect mistakes_in("file,paper,number,comment,date,weekday\n,Echo,12,\",1930-03-04,\"")
    == ["2: a quote takes in other cells; is it a ditto mark?"]
}

test "a row is refused wherever it has ditto marks" (is_ditto: [Bool; 5], comment_at: ColumnAt) {
  separator = each(",", ";", "\t")
  ditto = each("\"", "\" ")
  var cells: List<Text> = ["a.jpg", "Echo", "", ""]
  cells.insert(comment_at, "")
  for at in 0..cells.size {
    if is_ditto[at] {
      cells[at] = if is_ditto[..at].has(true) { "\"" } else { ditto }
    }
  }

  top = row_with("comment", comment_at, ["file", "paper", "number", "date"], separator)
  expect mistakes_in(top + cells.join(separator)).is_empty() == not is_ditto.has(true)
}

test "rows of nothing but ditto marks aren't taken for blank ones" {
  expect mistakes_in("file,paper\n\"\n\"\n")
    == ["2: a quote takes in another row; is it a ditto mark?"]
}

test "a row that has lost cells is read, even if all that's left of it is a tab" {
  expect mistakes_in("file\tpaper\n\"\t\"\n")
    == ["2: a row with no file needs a paper, a number, and a run if there's a choice"]
}

test "a quoted comment may have separators and line breaks in other places" {
  comment = each(", torn", ", torn,", " torn\n", "torn,\n, folded", "; torn\nfolded")
  expect notes_in("file,paper,comment\na,Echo,\"{comment}\"\nb,Echo").size == 2
}

// The owner accepts this limit, and README.md gives it.
test "a comment that starts with a stray quote takes in a row that names no known paper" {
  start = "file,paper,comment\na,Echo,\"torn\nb,"
  expect notes_in("{start}{each("Ecko", "")},folded\"").map(note => note.file) == [some("a")]
  expect mistakes_in("{start}Echo,folded\"")
    == ["2: a quote takes in another row; is it a ditto mark?"]
}
