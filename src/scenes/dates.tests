// A run's date, and sessions that are dated after today.
import tasks
import server/scenarios { CommandResult, read_file, run_command, start_command, write_file }
import ../main { with_tool }
import ./helpers {
  SavedNote, answer, on_day, press, printed, recent_day, refused_lines, sample_notes, sample_owner,
  tenth_a_year, with_owner, write_session,
}

const after_today = "That session is dated after today, so the notes can't be changed.\n"

test "a date in the future is refused" with scenarios {
  with_tool(() => {
    expect run_command(on_day("2999-01-01"), input: each("", "span 1\n12 10 10 0 0 0\n"))
      == CommandResult { exit_code: 2, stderr: "rollup: 2999-01-01 is in the future\n" }
  })
}

// The simulated clock starts at 09:00 UTC on 2027-03-01.
test "a session is of today in local time, and tomorrow is the future" with scenarios {
  with_tool(() => {
    (zone_rule, today, tomorrow) =
      each(("UTC", "2027-03-01", "2027-03-02"), ("HST10", "2027-02-28", "2027-03-01"))
    _ = answer("span 1\n12 1 1 0 0 0", "TZ={zone_rule} bridge")
    expect run_command("TZ={zone_rule} bridge --date {today}").stdout
      == "Session of {today}, starting from 1 note of {today}.\n"
    expect run_command("TZ={zone_rule} bridge --date {tomorrow}").exit_code == 2
  })
}

// When the tests start, it's March 1 in the first of these zones, and February 28 in the second.
test "an inspection from a time zone that's a day ahead isn't left out" with scenarios {
  with_tool(() => {
    write_file("owner.txt", sample_owner)
    _ = answer(sample_notes, on_day("2020-05-04"))
    _ = answer("span 1\n12 320.5 0 0 0 100%", "TZ=EAST-14 bridge")

    report = answer("rollup\nforecast", with_owner("TZ=WEST12 bridge"))
    expect report.contains("Whole bridge: health index 78.9\n")
    expect report.contains("Span 1: 12 concrete-deck is already below the repair trigger")
    expect report.starts_with(after_today)
  })
}

test "a session after today is shown and can't be changed, and an earlier --date is as it was"
    with scenarios {
  with_tool(() => {
    _ = answer("span 1\n12 100 100 0 0 0", on_day("2020-05-04"))
    write_session("2099-01-01", [SavedNote { span: "1", entered: "2099-01-01", severe: 100 }])
    write_file("owner.txt", "trigger 70\ncost 12 1 2 3\n{tenth_a_year()}")

    input = "rollup\nyears 1\nforecast\nplan\nspan 1\n12 100 100 0 0 0\nremove 12\nhistory\n"
    expect run_command(with_owner("bridge"), input: input) == CommandResult {
      exit_code: 1,
      stdout: """
        Session of 2099-01-01, starting from 1 note of 2099-01-01.
        That session is dated after today, so the notes can't be changed.
        Span 1: health index 0.0
        Element           Unit   Total  Good  Fair  Poor  Severe  Health
        12 concrete-deck  m2    100.00  0.00  0.00  0.00  100.00     0.0

        Whole bridge: health index 0.0
        Element           Unit   Total  Good  Fair  Poor  Severe  Health
        12 concrete-deck  m2    100.00  0.00  0.00  0.00  100.00     0.0
        Forecasts now look 1 year ahead.
        Whole bridge, from the session of 2099-01-01
        Element               Year   Total  Good  Fair  Poor  Severe  Health
        12 concrete-deck, m2  2099  100.00  0.00  0.00  0.00  100.00     0.0
                              2100  100.00  0.00  0.00  0.00  100.00     0.0

        Year  Health index
        2099           0.0
        2100           0.0

        Span 1: 12 concrete-deck is already below the repair trigger of 70.0
        Repair plan from 2099 to 2100, with no limit
        Year  Span  Element            Due  Health  Cost
        2099  1     12 concrete-deck  2099     0.0   300
        Total cost: 300

        Year  Without repairs  With repairs
        2099              0.0         100.0
        2100              0.0          96.7
        Span 1
          12 concrete-deck, 100 m2: good 0, fair 0, poor 0, severe 100
        2020-05-04  health index 100.0, 1 note, 1 entered that day
        2099-01-01  health index 0.0, 1 note, 1 entered that day

        """,
      stderr: """
        rollup: line 6: the notes can't be changed, as the session of 2099-01-01 is dated after today
        rollup: line 7: the notes can't be changed, as the session of 2099-01-01 is dated after today

        """,
    }

    expect printed("span 1\nhistory\n", recent_day) == """
        Session of 2024-06-01, starting from 1 note of 2020-05-04.
        Span 1
          12 concrete-deck, 100 m2: good 100, fair 0, poor 0, severe 0 (from 2020-05-04)
        2020-05-04  health index 100.0, 1 note, 1 entered that day
        2099-01-01  health index 0.0, 1 note, 1 entered that day

        """
  })
}

test "a session after today is read as on its own date, and only a run from then on can change it"
    with scenarios {
  with_tool(() => {
    write_file("owner.txt", sample_owner)
    _ = answer(sample_notes, "TZ=EAST-14 bridge")
    west = with_owner("TZ=WEST12 bridge")
    reports = "span 1\nrollup\nforecast\nforecast 12\nplan\nhistory"
    early = answer(reports, west)
    app = start_command(west, has_terminal: true)
    press(app, "span 1\r", "{after_today}Type help")

    _ = tasks.sleep(4h)
    press(app, "remove 12\r", "Not done: the notes can't be changed")
    expect early == after_today + answer(reports, west)
    expect answer("span 1\nremove 12", west).ends_with("Span 1: removed 12 concrete-deck\n")
  })
}

// In order, and close around the day on which the tests start.
table SessionDay | date: Str {
  long_ago       | "1999-05-04"
  february_28    | "2027-02-28"
  march_1        | "2027-03-01"
  march_2        | "2027-03-02"
  new_year       | "2028-01-01"
  last_there_is  | "9999-12-31"
}

type SessionDays = List<SessionDay> where 1 <= it.size <= 3

test "with no --date, a run starts from the newest session, and changes none after today" (
  days: SessionDays,
  is_west: Bool,
) with scenarios {
  with_tool(() => {
    write_file("owner.txt", "cost 12 1 2 3\n{tenth_a_year("12 330")}")
    for day in days {
      write_session(day.date, [SavedNote { span: day.name, entered: day.date, good: 9 }])
    }

    newest = days.max_by(day => Int(day)) else panic("there's a session")
    (zone_rule, today) = if is_west { ("WEST12", "2027-02-28") } else { ("UTC", "2027-03-01") }
    date = max(newest.date, today)
    arguments = with_owner("TZ={zone_rule} bridge")

    expect run_command(arguments, input: "span").stdout
      == "Session of {date}, starting from 1 note of {newest.date}.\n"
        + (if date == today { "" } else { after_today })
        + "Span {newest.name}\n"
    report = answer("rollup\nforecast\nplan", arguments)
    expect report.contains("Span {newest.name}: health index 100.0\n")
    expect report.contains("Whole bridge, from the session of {newest.date}\n")
    expect report.contains("Repair plan from {date[..4]} ")

    before = SessionDay.all.map(day => read_file("bridge/{day.date}.json"))
    changes = "12 9 0 0 0 9\nremove 12\nspan {newest.name}\n12 9 0 0 0 9\nremove 12\nremove 13"
    outcome = run_command(arguments, input: changes)
    if date == today {
      expect refused_lines(outcome) == [1, 2, 6]
    } else {
      expect refused_lines(outcome) == [1, 2, 4, 5, 6]
      expect outcome.stderr.lines().all(line => line.contains("after today"))
      expect SessionDay.all.map(day => read_file("bridge/{day.date}.json")) == before
    }
  })
}
