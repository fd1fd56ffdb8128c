test "each form is read and written" {
  text = each("128:3", "60:0/3+90:3", "60:-/3+90:3", "1:0/2+1:1")
  expect write(read(text)) == text
}

test "the numbers go where they belong" {
  expect read("60:1/3+90:4")
    == Plan { first: Stage { size: 60, accept: 1, reject: 3 }, second: Stage.final(90, 4) }
}

test "any plan reads back as it was written" (plan: Plan) { expect read(write(plan)) == plan }

test "each mistake is named" {
  expect read(
    each("", "60", "60:", "60:-", "60:-1", "60:0/3", "60:0+9:3", "6:0/3+9:3+9:4")
  ) fails :unreadable
  expect read("99999999999999999999:1") fails :unreadable
  expect read(each("0:0", "5:0/2+0:1")) fails :empty_sample
  expect read(each("60:2/3+90:3", "60:3/1+90:3", "60:-/0+90:3")) fails :nothing_open
  expect read(each("5:5", "5:0/2+5:10")) fails :never_rejects
  expect read(each("2:0/4+90:5", "60:0/5+90:3")) fails :out_of_reach
}

test "a plan with any odd numbers in it is read or refused, with no panic" {
  numbers: List<Text> = ["-", "0", "1", "2", "72057594037927935", "72057594037927936"]
  for size in numbers {
    for accept in numbers {
      expect_read_or_refused("{size}:{accept}")
      for reject in numbers {
        for last in numbers {
          expect_read_or_refused("{size}:{accept}/{reject}+{size}:{last}")
        }
      }
    }
  }
}

test "a mistyped plan is refused, or read as just what was typed" {
  text = each("128:3", "58:1/3+77:12", "61:-/3+95:3")
  for at in 0..=text.size {
    for typo in ["", "1", "-", ":", "/", "+", " ", ",", ".", "_", "x"] {
      expect_read_or_refused("{text[..at]}{typo}{text[at..]}")
      if at < text.size { expect_read_or_refused("{text[..at]}{typo}{text[at + 1..]}") }
    }

    expect_read_or_refused(text[..at])
  }
}

fn expect_read_or_refused(text: Str) {
  plan = read(text) catch _ { return }
  expect write(plan) == text
}
