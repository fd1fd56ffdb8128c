// A plan written as one word, so that it can be passed from one command to the next.
//
//   128:3          Test 128 parts, and accept with 3 or fewer defective.
//   60:0/3+90:3    Test 60, accept with 0, and reject with 3 or more. Otherwise test 90 more, and
//                  accept with 3 or fewer in all.
//   60:-/3+90:3    The same, except that the first sample can't accept.
part proofs/notation

import ./plan { Plan, Stage, is_plan }

pub table Mistake | message: LogLine {
  unreadable      | "a plan looks like 128:3, or like 60:0/3+90:3 if it has two stages"
  empty_sample    | "a sample needs at least one part"
  nothing_open    | "the first stage's two numbers have to leave a count between them"
  never_rejects   | "that plan would accept a lot even if every sampled part were defective"
  out_of_reach    | "the first stage's second number is too high for its sample, or for the second stage"
}

pub spec fn written(plan: Plan) -> [u8] {
  if plan.second is some(last) {
    written_opening(plan.first) + "+" + written_final(last)
  } else {
    written_final(plan.first)
  }
}

spec fn written_opening(stage: Stage) -> [u8] {
  accept = if stage.accept < 0 { "-" } else { signed_decimal(stage.accept) }
  decimal(stage.size) + ":" + (accept + "/" + decimal(stage.reject))
}

spec fn written_final(stage: Stage) -> [u8] {
  decimal(stage.size) + ":" + signed_decimal(stage.accept)
}

pub fn write(plan: Plan) -> Text {
  claim result == written(plan)

  first = plan.first
  last = plan.second else return "{first.size}:{first.accept}"
  accept = if first.accept < 0 { "-" } else { "{first.accept}" }
  "{first.size}:{accept}/{first.reject}+{last.size}:{last.accept}"
}

pub fn read(text: Str) -> Plan {
  claim every plan: Plan {
    if text == written(plan) { succeeds and result == plan }
  }

  (before, after) = text.cut('+')
  rest = after else return Plan { first: read_final(before, 0) }
  first = read_opening(before)
  second = read_final(rest, first.size)
  if not is_plan(first, second) { fail Mistake.out_of_reach }
  Plan { first, second }
}

fn read_opening(text: Str) -> Stage {
  claim every stage: Stage {
    if text == written_opening(stage) and not stage.is_final() { succeeds and result == stage }
  }

  (size, numbers) = read_size(text)
  (low, some(high)) = numbers.cut('/') else fail Mistake.unreadable
  accept = if low == "-" { -1 } else { read_count(low) }
  reject = read_count(high)
  if reject <= accept + 1 { fail Mistake.nothing_open }
  Stage { size, accept, reject }
}

fn read_final(text: Str, already_sampled: Size) -> Stage {
  claim every stage: Stage {
    if text == written_final(stage)
        and stage.is_final()
        and 0 <= stage.accept < already_sampled + stage.size {
      succeeds and result == stage
    }
  }

  (size, number) = read_size(text)
  accept = read_count(number)
  if accept >= already_sampled + size { fail Mistake.never_rejects }
  Stage { size, accept, reject: Size.of(accept + 1) else fail Mistake.unreadable }
}

// Returns a stage's sample size, and the text after it.
fn read_size(text: Str) -> (Size, Str) {
  (digits, some(rest)) = text.cut(':') else fail Mistake.unreadable
  size = read_count(digits)
  if size == 0 { fail Mistake.empty_sample }
  (size, rest)
}

fn read_count(text: Str) -> Size {
  claim every count: Size {
    if text == decimal(count) { succeeds and result == count }
  }

  number = text.parse_digits(10) else fail Mistake.unreadable
  Size.of(number) else fail Mistake.unreadable
}
