// These tests run the real main on a simulated machine. Those here are of its command line and its
// start. The others are in scenes/, with a file for each subject.
import server/scenarios { CommandResult, run_command, write_file }
import ./commands
import ./scenes/helpers {
  answer, first_day, printed, recent_day, tenth_a_year, two_spans, with_owner,
}

pub fn with_tool(scene: fn()) { scenarios.run(main, autostart: false, scene) }

test "find lists the matching codes" with scenarios {
  with_tool(() => {
    expect answer("# a comment\n\nfind elastom\nfind xyz\nquit\nfind deck\n")
      == "310  elastomeric-bearing  each\nNo element matches.\n"
  })
}

test "help lists the commands, and a wrong command line exits with 2" with scenarios {
  with_tool(() => {
    expect answer("help") == commands.help + "\n"
    expect run_command(each("", "bridge --date 1999-02-30")).exit_code == 2
  })
}

test "help shows every command and both forms of an entry" with scenarios {
  with_tool(() => {
    expect printed("help\nfind elastom\nfind xyz\n", recent_day) == """
        Session of 2024-06-01, the first for this bridge.
        span NAME         choose a span, or start a new one
        span              list the spans, to choose another
        ELEMENT TOTAL GOOD FAIR POOR SEVERE
                          enter an element, by its code or a few letters
        ELEMENT TOTAL GOOD% FAIR% POOR% SEVERE%
                          enter it in percentages, as in 12 320 70% 25% 5% 0%
        remove ELEMENT    remove an element from the span
        find LETTERS      look up element codes
        rollup            total each span and the whole bridge
        forecast          forecast the whole bridge, and each deck's repair year
        forecast ELEMENT  forecast one element of the span, year by year
        plan              plan the repairs and their cost, with no limit on money
        plan BUDGET       plan them within a yearly budget
        years N           set how far a forecast or a plan looks
        history           list the past sessions
        rollup DATE       total a past session
        help, quit
        310  elastomeric-bearing  each
        No element matches.

        """
  })
}

test "a bad or missing owner's file stops the program before any entry" with scenarios {
  with_tool(() => {
    expect run_command(with_owner(first_day), input: two_spans)
      == CommandResult { exit_code: 2, stderr: "rollup: \"owner.txt\": no such file or folder\n" }

    write_file("owner.txt", "table 12\n1000 0 0 0\n0 1000 0 0\n0 0 1000 0\n1000 0 0 0\n")
    expect run_command(with_owner(first_day), input: two_spans) == CommandResult {
      exit_code: 2,
      stderr: "rollup: the owner's file, line 5: the row for severe moves quantity to a better state\n",
    }
  })
}

test "a table that moves one thousandth to a better state stops the program" with scenarios {
  with_tool(() => {
    write_file("owner.txt", tenth_a_year("12").replace("0 0 900 100", "0 1 899 100"))
    expect run_command(with_owner(recent_day), input: "span 1\n12 10 10 0 0 0\n") == CommandResult {
      exit_code: 2,
      stderr: "rollup: the owner's file, line 4: the row for poor moves quantity to a better state\n",
    }
  })
}

test "a second cost for one element stops the program" with scenarios {
  with_tool(() => {
    settings = "trigger 12 70\ncost 12 1 2 3\ncost concrete-deck 1 2 4"
    write_file("owner.txt", "{settings}\n{tenth_a_year()}")
    expect run_command(with_owner(recent_day), input: "plan\n") == CommandResult {
      exit_code: 2,
      stderr: "rollup: the owner's file, line 3: 12 concrete-deck already has a cost\n",
    }
  })
}
