// The proofs take meaning.stet on trust, and don't cover the reader or the writer of SQL. So this
// compares them all with a real database, whose answers golden/ask_sqlite.py recorded.
import ./helpers { parse, shop_row, written }

const recorded: [u8] = embed "golden/sqlite_answers.txt"

const prices: List<Int?> = [none, -50, 1999, 2000]
const ratings: List<Int?> = [none, 0, 40, 45]
const stocks: List<Int?> = [none, -1, 0, 20]

// A letter for each row of the table.
fn answers(clause: Str) -> Text {
  condition = parse(clause)
  var letters = ""
  for price in prices {
    for rating in ratings {
      for stock in stocks {
        letters.add(condition.evaluate(shop_row(price, rating, stock)).letter)
      }
    }
  }

  letters
}

test "a clause means what it does in SQLite, as it's typed and as it's written back" {
  lines = (recorded.utf8() else panic("the answers are text")).lines()
  expect lines.size == 120

  for line in lines {
    (expected, some(clause)) = line.cut(' ') else panic("each line has a clause")
    expect "{answers(clause)} {clause}" == line
    expect answers(written(parse(clause))) == expected
  }
}
