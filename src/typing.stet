// What the line editor shows and offers while a line is being typed.
import extra/term_ui as ui
import extra/tui
import ./commands { Mistake }
import ./elements
import ./entries { Entry, Slip, short }

// Writes an entry as it would be typed.
pub fn line_for(entry: Entry) -> Text {
  amounts = [entry.total, entry.good, entry.fair, entry.poor, entry.severe]
  "{entry.element.code} " + amounts.map(amount => short(amount)).join(" ")
}

// Keeps the text in the editor until it's right. A paste may hold several lines.
pub fn validate(text: Str) -> ui.Validation {
  lines = text.lines()
  for index, line in lines {
    _ = commands.parse(line) catch refusal {
      return :invalid(if lines.size > 1 { "line {index + 1}: {refusal}" } else { "{refusal}" })
    }
  }

  :valid
}

type Verdict = undecided | adds_up | has_slip

fn judge(line: Str) -> Verdict {
  verdict = judge_words(line)

  // The last word may be a percentage whose % is still to come.
  if verdict == :has_slip and judge_words(line + "%") != :has_slip { :undecided } else { verdict }
}

// Judges an entry that may be only partly typed, by taking its missing states as 0.
fn judge_words(line: Str) -> Verdict {
  missing = 6 - line.words().count()

  // A total is judged only once it's ended, since 0 may be the start of 0.5.
  has_total = missing < 4 or missing == 4 and line.ends_with(" ")
  if not has_total or line.contains("\n") { return :undecided }

  command = commands.parse(line + " 0".repeat(max(missing, 0))) catch refusal {
    return match refusal {
      // A short sum can hide another slip, so try it with the rest in the next state.
      Slip(:wrong_sum(sum, total)) if sum < total and missing > 0 => {
        finished = "{line} {short(total - sum)}" + " 0".repeat(missing - 1)
        if judge_words(finished) == :adds_up { :undecided } else { :has_slip }
      }
      Slip(:wrong_percentages(sum)) if sum < 100 and missing > 0 => :undecided
      Slip(_) | Mistake(:not_a_quantity(_)) => :has_slip

      // Two words may be a whole command, such as years 5.
      else => if missing == 4 { :undecided } else { :has_slip }
    }
  }

  if command is :enter(_) and missing == 0 { :adds_up } else { :undecided }
}

pub fn highlight(line: Str) -> List<tui.StyledRange> {
  style = match judge(line) {
    :undecided => return []
    :adds_up => tui.Style { color: :green }
    :has_slip => tui.Style { color: :red, underline: true }
  }

  [tui.StyledRange { start: 0, end: line.size, style }]
}

// Offers element names for the letters before the cursor, if an element belongs there.
pub fn complete(before: Str) -> ui.Completions {
  start = if before.find_last(' ') is some(space) { space + 1 } else { 0 }
  letters = before[start..]
  if before[..start].trim().lower_ascii()[..] is not "" | "remove" | "forecast" | "find" {
    return ui.no_completions(before)
  }

  ui.Completions { start, candidates: elements.could_mean(letters).map(element => element.title()) }
}
