// The sites in examples/, and variations on them.
import ./helpers { plan_of }
import ./report

pub const corner_shop: Str = embed "../examples/corner-shop.json"
const alder_street: [u8] = embed "../examples/alder-street.json"
pub const terrace: Str = embed "../examples/long-terrace.json"

pub const corner_shop_notice = """
  Corner shop
  Scaffolding stands for 11 days: Mon 1 Mar 2027 to Thu 11 Mar 2027.
  It's largest on Wed 3 Mar 2027, with 7 bays and 43 of the 45 poles.

  Job        Work  When
  Chimney  2 days  Tue 2 Mar 2027 to Wed 3 Mar 2027
  Paint    3 days  Fri 5 Mar 2027 to Tue 9 Mar 2027

  Column  Wrapped  When
       1   8 days  Wed 3 Mar 2027 to Wed 10 Mar 2027
       2  11 days  Mon 1 Mar 2027 to Thu 11 Mar 2027
       3   9 days  Wed 3 Mar 2027 to Thu 11 Mar 2027

  """

const readme: Str = embed "../README.md"

test "README.md shows the corner shop's whole file and notice" {
  expect readme.contains("```json\n{corner_shop}```")
  expect readme.contains("```text\n{corner_shop_notice}```")
}

test "Alder Street keeps its plan" {
  expect report.notice(plan_of(alder_street)) == """
    14 Alder Street
    Scaffolding stands for 45 days: Mon 1 Mar 2027 to Wed 14 Apr 2027.
    It's largest on Mon 22 Mar 2027, with 34 bays and 184 of the 190 poles.

    Job                     Work  When
    Rebuild tall chimney  3 days  Tue 2 Mar 2027 to Thu 4 Mar 2027
    Slate high roof       4 days  Tue 9 Mar 2027 to Fri 12 Mar 2027
    Render the flats      6 days  Mon 15 Mar 2027 to Mon 22 Mar 2027
    Repoint low chimney   2 days  Mon 22 Mar 2027 to Tue 23 Mar 2027
    Tile low roof         3 days  Tue 30 Mar 2027 to Thu 1 Apr 2027
    Limewash the cottage  4 days  Fri 2 Apr 2027 to Wed 7 Apr 2027
    Paint shopfronts      2 days  Mon 12 Apr 2027 to Tue 13 Apr 2027

    Column  Wrapped  When
         1  36 days  Tue 2 Mar 2027 to Wed 31 Mar 2027, and Fri 9 Apr 2027 to Wed 14 Apr 2027
         2  37 days  Mon 1 Mar 2027 to Wed 31 Mar 2027, and Fri 9 Apr 2027 to Wed 14 Apr 2027
         3  36 days  Tue 2 Mar 2027 to Wed 31 Mar 2027, and Fri 9 Apr 2027 to Wed 14 Apr 2027
         4  37 days  Tue 2 Mar 2027 to Thu 1 Apr 2027, and Fri 9 Apr 2027 to Wed 14 Apr 2027
         5  37 days  Tue 2 Mar 2027 to Thu 1 Apr 2027, and Fri 9 Apr 2027 to Wed 14 Apr 2027
         6  37 days  Tue 2 Mar 2027 to Thu 1 Apr 2027, and Fri 9 Apr 2027 to Wed 14 Apr 2027
         7  15 days  Mon 22 Mar 2027 to Mon 5 Apr 2027
         8  18 days  Mon 22 Mar 2027 to Thu 8 Apr 2027
         9  15 days  Mon 22 Mar 2027 to Mon 5 Apr 2027
        10  15 days  Mon 22 Mar 2027 to Mon 5 Apr 2027
        11  21 days  Fri 19 Mar 2027 to Thu 8 Apr 2027
        12  15 days  Mon 22 Mar 2027 to Mon 5 Apr 2027

    """
}

test "the terrace is done nine columns at a time" {
  expect report.notice(plan_of(terrace)) == """
    Long terrace
    Scaffolding stands for 81 days: Mon 1 Mar 2027 to Thu 20 May 2027.
    It's largest on Mon 8 Mar 2027, with 36 bays and 188 of the 190 poles.

    Job                    Work  When
    Roof                12 days  Tue 9 Mar 2027 to Fri 7 May 2027
      columns 1 to 9     5 days  Tue 9 Mar 2027 to Mon 15 Mar 2027
      columns 10 to 18   4 days  Mon 12 Apr 2027 to Thu 15 Apr 2027
      columns 19 to 24   3 days  Wed 5 May 2027 to Fri 7 May 2027
    Render              15 days  Tue 16 Mar 2027 to Thu 13 May 2027
      columns 1 to 9     6 days  Tue 16 Mar 2027 to Tue 23 Mar 2027
      columns 10 to 18   5 days  Fri 16 Apr 2027 to Thu 22 Apr 2027
      columns 19 to 24   4 days  Mon 10 May 2027 to Thu 13 May 2027
    Paint                9 days  Wed 24 Mar 2027 to Mon 17 May 2027
      columns 1 to 9     4 days  Wed 24 Mar 2027 to Mon 29 Mar 2027
      columns 10 to 18   3 days  Fri 23 Apr 2027 to Tue 27 Apr 2027
      columns 19 to 24   2 days  Fri 14 May 2027 to Mon 17 May 2027

    Column  Wrapped  When
         1  38 days  Mon 1 Mar 2027 to Wed 7 Apr 2027
         2  38 days  Mon 1 Mar 2027 to Wed 7 Apr 2027
         3  38 days  Mon 1 Mar 2027 to Wed 7 Apr 2027
         4  39 days  Mon 1 Mar 2027 to Thu 8 Apr 2027
         5  39 days  Mon 1 Mar 2027 to Thu 8 Apr 2027
         6  39 days  Mon 1 Mar 2027 to Thu 8 Apr 2027
         7  39 days  Tue 2 Mar 2027 to Fri 9 Apr 2027
         8  39 days  Tue 2 Mar 2027 to Fri 9 Apr 2027
         9  39 days  Tue 2 Mar 2027 to Fri 9 Apr 2027
        10  45 days  Mon 22 Mar 2027 to Wed 5 May 2027
        11  45 days  Mon 22 Mar 2027 to Wed 5 May 2027
        12  45 days  Mon 22 Mar 2027 to Wed 5 May 2027
        13  46 days  Mon 22 Mar 2027 to Thu 6 May 2027
        14  46 days  Mon 22 Mar 2027 to Thu 6 May 2027
        15  46 days  Mon 22 Mar 2027 to Thu 6 May 2027
        16  45 days  Tue 23 Mar 2027 to Thu 6 May 2027
        17  45 days  Tue 23 Mar 2027 to Thu 6 May 2027
        18  45 days  Tue 23 Mar 2027 to Thu 6 May 2027
        19  29 days  Thu 22 Apr 2027 to Thu 20 May 2027
        20  29 days  Thu 22 Apr 2027 to Thu 20 May 2027
        21  29 days  Thu 22 Apr 2027 to Thu 20 May 2027
        22  29 days  Thu 22 Apr 2027 to Thu 20 May 2027
        23  29 days  Thu 22 Apr 2027 to Thu 20 May 2027
        24  29 days  Thu 22 Apr 2027 to Thu 20 May 2027

    """
}

test "a slow crew clears the terrace's first houses first" {
  source = terrace
    .replace(`"bays_per_day": 6`, `"bays_per_day": 3`)
    .replace(`"Paint"] }`, `"Paint"], "width": 4 }`)
  expect report.notice(plan_of(source)) == """
    Long terrace
    Scaffolding stands for 88 days: Mon 1 Mar 2027 to Thu 27 May 2027.
    It's largest on Mon 22 Mar 2027, with 36 bays and 188 of the 190 poles.

    Job                    Work  When
    Roof                12 days  Tue 9 Mar 2027 to Thu 13 May 2027
      columns 1 to 4     2 days  Tue 9 Mar 2027 to Wed 10 Mar 2027
      columns 5 to 8     2 days  Tue 16 Mar 2027 to Wed 17 Mar 2027
      columns 9 to 12    2 days  Mon 29 Mar 2027 to Tue 30 Mar 2027
      columns 13 to 16   2 days  Tue 13 Apr 2027 to Wed 14 Apr 2027
      columns 17 to 20   2 days  Wed 28 Apr 2027 to Thu 29 Apr 2027
      columns 21 to 24   2 days  Wed 12 May 2027 to Thu 13 May 2027
    Render              15 days  Thu 11 Mar 2027 to Mon 17 May 2027
      columns 1 to 4     3 days  Thu 11 Mar 2027 to Mon 15 Mar 2027
      columns 5 to 8     3 days  Thu 18 Mar 2027 to Mon 22 Mar 2027
      columns 9 to 12    3 days  Wed 31 Mar 2027 to Fri 2 Apr 2027
      columns 13 to 16   2 days  Thu 15 Apr 2027 to Fri 16 Apr 2027
      columns 17 to 20   2 days  Fri 30 Apr 2027 to Mon 3 May 2027
      columns 21 to 24   2 days  Fri 14 May 2027 to Mon 17 May 2027
    Paint                9 days  Tue 16 Mar 2027 to Tue 18 May 2027
      columns 1 to 4     2 days  Tue 16 Mar 2027 to Wed 17 Mar 2027
      columns 5 to 8     2 days  Tue 23 Mar 2027 to Wed 24 Mar 2027
      columns 9 to 12    2 days  Mon 5 Apr 2027 to Tue 6 Apr 2027
      columns 13 to 16    1 day  Mon 19 Apr 2027
      columns 17 to 20    1 day  Tue 4 May 2027
      columns 21 to 24    1 day  Tue 18 May 2027

    Column  Wrapped  When
         1  29 days  Mon 1 Mar 2027 to Mon 29 Mar 2027
         2  29 days  Mon 1 Mar 2027 to Mon 29 Mar 2027
         3  30 days  Mon 1 Mar 2027 to Tue 30 Mar 2027
         4  30 days  Tue 2 Mar 2027 to Wed 31 Mar 2027
         5  36 days  Mon 8 Mar 2027 to Mon 12 Apr 2027
         6  37 days  Mon 8 Mar 2027 to Tue 13 Apr 2027
         7  37 days  Tue 9 Mar 2027 to Wed 14 Apr 2027
         8  37 days  Tue 9 Mar 2027 to Wed 14 Apr 2027
         9  42 days  Wed 17 Mar 2027 to Tue 27 Apr 2027
        10  43 days  Wed 17 Mar 2027 to Wed 28 Apr 2027
        11  43 days  Wed 17 Mar 2027 to Wed 28 Apr 2027
        12  43 days  Thu 18 Mar 2027 to Thu 29 Apr 2027
        13  45 days  Mon 29 Mar 2027 to Wed 12 May 2027
        14  44 days  Tue 30 Mar 2027 to Wed 12 May 2027
        15  44 days  Tue 30 Mar 2027 to Wed 12 May 2027
        16  44 days  Wed 31 Mar 2027 to Thu 13 May 2027
        17  37 days  Tue 13 Apr 2027 to Wed 19 May 2027
        18  37 days  Tue 13 Apr 2027 to Wed 19 May 2027
        19  37 days  Wed 14 Apr 2027 to Thu 20 May 2027
        20  36 days  Thu 15 Apr 2027 to Thu 20 May 2027
        21  30 days  Tue 27 Apr 2027 to Wed 26 May 2027
        22  30 days  Wed 28 Apr 2027 to Thu 27 May 2027
        23  29 days  Thu 29 Apr 2027 to Thu 27 May 2027
        24  29 days  Thu 29 Apr 2027 to Thu 27 May 2027

    """
}

// Changes one byte of a valid input, or truncates the input there.
test "damaged input is refused or planned, with no panic" (position: u16, new_byte: u8?) {
  var input = if each(false, true) { copy terrace.bytes } else { copy alder_street }
  index = Int(position) % input.size
  if new_byte is some(byte) { input[index] = byte } else { input.truncate(index) }
  _ = plan_of(input) catch _ { return }
}
