import ./chain { Chain }
import ./helpers { ask, march, sample_with }

fn answer_with(lines: [Text], question: Str) -> Text {
  var chain = sample_with(lines)
  ask(edit chain, question)
}

test "workable days leave out weekends and Easter, and end with the first offer" {
  expect answer_with([], "DAYS") == """
      Fri 2027-03-19
      Wed 2027-03-24
      Thu 2027-03-25
      Tue 2027-03-30
      Wed 2027-03-31
    OK 5 workable days in the year from 2027-03-01
    """
  expect answer_with([], "DAYS 2027-03-31")
    == "  Wed 2027-03-31\nOK 1 workable day in the year from 2027-03-31"
  expect answer_with([], "DAYS 2020-01-01") == answer_with([], "DAYS")
  expect answer_with([], "DAYS 9999-12-31").contains("OK 0 workable days")
}

// The sample, with nothing to hold it up but Dev's dates.
fn waiting_for_dev(dates: Str) -> Chain {
  always_free = ["ann", "ben", "cara"].map(name => "DATES {name} 0000-01-01..9999-12-31")
  sample_with(
    always_free + [
      "OFFER ann county 180000 9999-12-31",
      "OFFER ben northern 210000 9999-12-31",
      "DEBT ben old-bank 120000",
      "DATES dev {dates}",
    ]
  )
}

test "the search covers 366 days, or stops with the calendar" {
  var chain = waiting_for_dev("2027-03-01 2028-02-29 2028-03-01 9999-12-31")
  expect ask(edit chain, "DAYS")
    == "  Mon 2027-03-01\n  Tue 2028-02-29\nOK 2 workable days in the year from 2027-03-01"
  expect ask(edit chain, "DAYS 2027-03-02")
    == "  Tue 2028-02-29\n  Wed 2028-03-01\nOK 2 workable days in the year from 2027-03-02"
  expect ask(edit chain, "DAYS 9999-12-01")
    == "  Fri 9999-12-31\nOK 1 workable day in the year from 9999-12-01"
}

test "from the cut-off, the search covers 366 days from tomorrow" {
  var chain = waiting_for_dev("2027-03-01 2027-03-02 2028-03-01 2028-03-02")
  expect ask(edit chain, each("DAYS", "DAYS 2027-02-01", "DAYS 2027-03-01", "DAYS 2027-03-02"), 8h)
    == "  Tue 2027-03-02\n  Wed 2028-03-01\nOK 2 workable days in the year from 2027-03-02"
}

test "each working day of 2027 is too late from 17:00 in London, and has passed at midnight" {
  var chain = waiting_for_dev("2027-01-01..2027-12-31")
  for offset in -59..306 {
    day = days_from_today(offset)
    if not calendar.is_working_day(day) { continue }

    is_summer_time = march(28) <= day and day.month <= 10  // It ends on Sunday 31 October.
    cut_off = 24h * offset + if is_summer_time { 7h } else { 8h }
    for (since, answer) in [
      (-1ms, "OK workable"),
      (0s, "  it's too late to send money today\nOK held up"),
      (7h - 1ms, "  it's too late to send money today\nOK held up"),
      (7h, "  the day has passed\nOK held up"),
    ] {
      expect ask(edit chain, "CHECK {day}", cut_off + since) == answer
    }
  }
}

type Offset = Int where -40 <= it <= 400

fn days_from_today(days: Int) -> time.Date { march(1).plus_days(days) else panic("no such day") }

test "DAYS prints just the days of its year that CHECK calls workable" (
  from: Offset,
  is_evening: Bool,
  spans: [(Offset, u8); 3],
) {
  dates =
    spans.map(((first, length)) => "{days_from_today(first)}..{days_from_today(first + length)}")
  var chain = waiting_for_dev(dates.join(" ")), checked = List<Text>()
  (later, earliest) = if is_evening { (8h, 1) } else { (0s, 0) }
  for offset in 0..366 {
    day = days_from_today(max(from, earliest) + offset)
    if ask(edit chain, "CHECK {day}", later) == "OK workable" { checked.push(day.text()) }
  }

  answer = ask(edit chain, "DAYS {days_from_today(from)}", later)
  var listed = List<Text>()
  for line in answer.lines() {
    if line.words().list() is [_, day] { listed.push(day) }
  }

  expect listed == checked
}

test "daily interest can use up a household's last penny" {
  expect answer_with(["HOUSEHOLD ben 12728.25"], "DAYS").contains("2027-03-24\nOK 2 workable")
  expect answer_with(["HOUSEHOLD ben 12728.24"], "DAYS").contains("2027-03-19\nOK 1 workable")
}

test "with no workable day, the one that most households can make is explained" {
  expect answer_with(["DATES cara 2027-04-01..2027-04-30", "DEBT ben van 2400"], "DAYS") == """
      the closest is Thu 2027-04-01, held up by ann, ben
      ann (buying flat): the offer from county is good only until 2027-03-31
      ben (selling flat, buying terrace): 242.25 short in all
    OK 0 workable days in the year from 2027-03-01
    """
  expect answer_with(["DATES dev 2027-08-02"], "DAYS")
    .starts_with("  the closest is Fri 2027-03-19, held up by dev\n")
}

test "each household's holdup names its link" {
  for (change, problem) in [
    ("DATES ann 2027-03-18", "not available that day"),
    ("OFFER ann county 180000 2027-03-18", "the offer from county is good only until 2027-03-18"),
    ("OFFER ann county 200000.01 2027-03-19", "the offer from county is for more than the price"),
    ("PRICE flat 200000 25000.01", "0.01 short of the deposit"),
    ("PRICE flat 203500.01", "0.01 short in all"),
  ] {
    expect answer_with([change], "CHECK 2027-03-19")
      == "  ann (buying flat): {problem}\nOK held up by ann"
  }
}

test "a seller in negative equity holds up the chain" {
  expect answer_with(["DEBT dev bank 260000"], "CHECK 2027-03-19")
    == "  dev (selling cottage): 10,000.00 short in all\nOK held up by dev"
}

test "a day can't be a holiday or in the past, but may be today" {
  var chain = sample_with([])
  expect ask(edit chain, "CHECK 2027-03-26") == "  the banks are closed that day\nOK held up"
  expect ask(edit chain, "CHECK 2027-03-19", 24h * 18) == "OK workable"
  expect ask(edit chain, "CHECK 2027-03-19", 24h * 19) == "  the day has passed\nOK held up"
}

test "a chain that's empty, or has lost a link, can't move" {
  var empty = Chain()
  expect ask(edit empty, "CHECK 2027-03-19") == "  no sale has been entered\nOK held up"
  expect answer_with(["DROP SALE terrace", "HOUSEHOLD cara 250000"], "CHECK 2027-03-19")
    == "  no sale joins the parts of the chain that end with ben, dev\nOK held up"
}
