// How a forecast ages the notes that were carried over from an earlier year.
import server/scenarios { run_command, write_file }
import ../main { with_tool }
import ./helpers {
  SavedNote, answer, first_day, halving_decks, on_day, printed, sample_notes, sample_owner,
  second_day, tenth_a_year, with_owner, write_session,
}

test "both kinds of forecast say what was carried over, and age it" with scenarios {
  with_tool(() => {
    write_file("owner.txt", halving_decks)
    _ = answer("span 1\n12 80 80 0 0 0\n310 8 8 0 0 0")
    _ = answer("span 1\n310 8 4 4 0 0\nspan 2\n310 2 2 0 0 0", second_day)
    later = with_owner(on_day("2005-01-01"))

    expect answer("forecast", later).ends_with("""
        Span 1: 12 concrete-deck falls below the repair trigger of 70.0 in 2001

        Notes carried over from before 2001-06-01: 1 of 3
        Notes aged from an earlier year: 1 of 3

        """)
    expect answer("span 1\nyears 1\nforecast 12", later).ends_with("""
        Span 1: 12 concrete-deck, from the session of 1999-05-04
        Year  Unit  Total   Good   Fair   Poor  Severe  Health
        1999  m2    80.00  80.00   0.00   0.00    0.00   100.0
        2000  m2    80.00  40.00  40.00   0.00    0.00    83.3
        2001  m2    80.00  20.00  40.00  20.00    0.00    66.7
        2002  m2    80.00  10.00  30.00  30.00   10.00    50.0
        Span 1: 12 concrete-deck falls below the repair trigger of 70.0 in 2001
        This note was carried over from 1999-05-04

        """)

    // The bearings were entered again, and have no repair year.
    expect answer("span 1\nyears 1\nforecast 310", later)
      .ends_with("2002  each   8.00  4.00  4.00  0.00    0.00    83.3\n")
    expect not answer("forecast", with_owner(first_day)).contains("carried over")
  })
}

test "an old note is worn up to the latest session, and its own forecast starts in its own year"
    with scenarios {
  with_tool(() => {
    write_file("owner.txt", "trigger 92\n{tenth_a_year("12 330")}")
    first = "span 1\n12 10000 10000 0 0 0\nyears 3\nforecast\n"
    expect printed(first, with_owner(on_day("2020-06-01"))) == """
        Session of 2020-06-01, the first for this bridge.
        Span 1 has no notes yet.
        Span 1: 12 concrete-deck, 10000 m2: good 10000, fair 0, poor 0, severe 0
        Forecasts now look 3 years ahead.
        Whole bridge, from the session of 2020-06-01
        Element               Year     Total      Good     Fair    Poor  Severe  Health
        12 concrete-deck, m2  2020  10000.00  10000.00     0.00    0.00    0.00   100.0
                              2023  10000.00   7290.00  2430.00  270.00   10.00    90.0

        Year  Health index
        2020         100.0
        2023          90.0

        Span 1: 12 concrete-deck falls below the repair trigger of 92.0 in 2023

        """

    second = "span 1\n330 100 100 0 0 0\nyears 2\nforecast\nforecast 12\nhistory\n"
    expect printed(second, with_owner(on_day("2024-03-01"))) == """
        Session of 2024-03-01, starting from 1 note of 2020-06-01.
        Span 1
          12 concrete-deck, 10000 m2: good 10000, fair 0, poor 0, severe 0 (from 2020-06-01)
        Span 1: 330 metal-railing, 100 m: good 100, fair 0, poor 0, severe 0
        Forecasts now look 2 years ahead.
        Whole bridge, from the session of 2024-03-01
        Element               Year     Total     Good     Fair    Poor  Severe  Health
        12 concrete-deck, m2  2024  10000.00  6561.00  2916.00  486.00   37.00    86.7
                              2026  10000.00  5314.41  3542.94  984.15  158.50    80.0
        330 metal-railing, m  2024    100.00   100.00     0.00    0.00    0.00   100.0
                              2026    100.00    81.00    18.00    1.00    0.00    93.3

        Year  Health index
        2024          88.2
        2026          81.5

        Span 1: 12 concrete-deck fell below the repair trigger of 92.0 in 2023

        Notes carried over from before 2024-03-01: 1 of 2
        Notes aged from an earlier year: 1 of 2
        Span 1: 12 concrete-deck, from the session of 2020-06-01
        Year  Unit     Total      Good     Fair    Poor  Severe  Health
        2020  m2    10000.00  10000.00     0.00    0.00    0.00   100.0
        2021  m2    10000.00   9000.00  1000.00    0.00    0.00    96.7
        2022  m2    10000.00   8100.00  1800.00  100.00    0.00    93.3
        2023  m2    10000.00   7290.00  2430.00  270.00   10.00    90.0
        2024  m2    10000.00   6561.00  2916.00  486.00   37.00    86.7
        2025  m2    10000.00   5904.90  3280.50  729.00   85.60    83.3
        2026  m2    10000.00   5314.41  3542.94  984.15  158.50    80.0
        Span 1: 12 concrete-deck fell below the repair trigger of 92.0 in 2023
        This note was carried over from 2020-06-01
        2020-06-01  health index 100.0, 1 note, 1 entered that day
        2024-03-01  health index 100.0, 2 notes, 1 entered that day

        """
  })
}

test "December 31 to January 1 is a year, and only a deck as entered is already below"
    with scenarios {
  with_tool(() => {
    write_session("2024-01-01", [
      SavedNote { span: "1", entered: "2023-12-31", good: 800, fair: 200 },
      SavedNote { span: "2", entered: "2022-05-01", good: 0, fair: 1000 },
      SavedNote { span: "3", entered: "2024-01-01", good: 1000 },
    ])
    write_file("owner.txt", "trigger 92\n{tenth_a_year("12 330")}")
    expect printed("years 1\nforecast\n", with_owner(on_day("2026-08-01"))) == """
        Session of 2026-08-01, starting from 3 notes of 2024-01-01.
        Forecasts now look 1 year ahead.
        Whole bridge, from the session of 2024-01-01
        Element               Year    Total     Good     Fair    Poor  Severe  Health
        12 concrete-deck, m2  2024  3000.00  1720.00  1070.00  200.00   10.00    83.3
                              2025  3000.00  1548.00  1135.00  287.00   30.00    80.0

        Year  Health index
        2024          83.3
        2025          80.0

        Span 1: 12 concrete-deck falls below the repair trigger of 92.0 in 2024
        Span 2: 12 concrete-deck is already below the repair trigger of 92.0
        Span 3: 12 concrete-deck doesn't fall below the repair trigger of 92.0 by 2025

        Notes carried over from before 2024-01-01: 2 of 3
        Notes aged from an earlier year: 2 of 3

        """
  })
}

test "January 1 to December 31 doesn't age a note" with scenarios {
  with_tool(() => {
    write_session("2024-12-31", [
      SavedNote { span: "1", entered: "2024-01-01", good: 800, fair: 200 },
      SavedNote { span: "2", entered: "2024-12-31", good: 1000 },
    ])
    write_file("owner.txt", "trigger 92\n{tenth_a_year("12 330")}")
    expect printed("years 1\nforecast\n", with_owner(on_day("2024-12-31"))) == """
        Session of 2024-12-31, starting from 2 notes of 2024-12-31.
        Forecasts now look 1 year ahead.
        Whole bridge, from the session of 2024-12-31
        Element               Year    Total     Good    Fair   Poor  Severe  Health
        12 concrete-deck, m2  2024  2000.00  1800.00  200.00   0.00    0.00    96.7
                              2025  2000.00  1620.00  360.00  20.00    0.00    93.3

        Year  Health index
        2024          96.7
        2025          93.3

        Span 1: 12 concrete-deck falls below the repair trigger of 92.0 in 2025
        Span 2: 12 concrete-deck doesn't fall below the repair trigger of 92.0 by 2025

        Notes carried over from before 2024-12-31: 1 of 2

        """
  })
}

test "entering a railing ten years on doesn't put off a deck's repair" with scenarios {
  with_tool(() => {
    write_file("owner.txt", sample_owner)
    _ = answer(sample_notes, on_day("2017-05-04"))
    input = each("forecast", "span 2\nforecast 12")
    later = with_owner(on_day("2027-01-07"))
    expect answer(input, later)
      .contains("Span 2: 12 concrete-deck falls below the repair trigger of 70.0 in 2024\n")

    _ = answer("span 1\n330 60 50 10 0 0", later)
    expect answer(input, later)
      .contains("Span 2: 12 concrete-deck fell below the repair trigger of 70.0 in 2024\n")
    expect answer("forecast", later).ends_with("\nNotes aged from an earlier year: 8 of 9\n")
  })
}

type YearsOn = Int where 0 <= it <= 12
data Visit { years_on: YearsOn, is_deck: Bool, is_removal: Bool, fair: u8 }
type Visits = List<Visit> where 1 <= it.size <= 4

// Returns the year and the figures of each row that a forecast has for its first element.
fn first_rows(report: Str) -> List<(Int, Text)> {
  below = report.cut_text("Health\n").1 else panic("there's a table")
  var rows = List<(Int, Text)>()
  for line in below.lines() {
    words = line.words().list()
    if words.size < 7 or rows.size > 0 and words.size > 8 { break }
    year = words.first_where(word => word.size == 4)?.to_int() else panic("a row has a year")
    rows.push((year, words.last_items(6).join(" ")))
  }

  rows
}

// Returns what follows "falls" or "fell" in the line on span 1's concrete deck.
fn repair_verdict(report: Str) -> Text {
  line = report.lines().last_where(each => each.starts_with("Span 1: 12 concrete-deck "))
  line?.cut_text(" below ").1 else panic("the deck has a repair line")
}

test "whenever other notes come and go, a deck keeps its quantities and its repair year" (
  fair: u8,
  visits: Visits,
) with scenarios {
  with_tool(() => {
    write_file("owner.txt", sample_owner.replace("table 12", "table 12 38"))
    var year = 1970
    alone = answer(
      "span 1\n12 300 {300 - Int(fair)} {fair} 0 0\nyears 80\nforecast 12",
      with_owner(on_day("{year}-06-01")),
    )
    quantities = Map.of_pairs(first_rows(alone))

    for visit in visits {
      year += visit.years_on
      arguments = with_owner(on_day("{year}-06-01"))
      code = if visit.is_deck { 38 } else { 330 }
      entry = "{code} 300 {300 - Int(visit.fair)} {visit.fair} 0 0"
      _ = run_command(
        arguments,
        input: "span 1\n" + if visit.is_removal { "remove {code}" } else { entry },
      )

      for input in ["forecast", "span 1\nforecast 12"] {
        report = answer(input, arguments)
        expect first_rows(report).size >= 4
        for (shown, figures) in first_rows(report) { expect quantities.get(shown) == figures }
        expect repair_verdict(report) == repair_verdict(alone)
      }
    }
  })
}
