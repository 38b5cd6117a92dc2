// Small pieces of text that several views share.
import ../rules/ink
import ../rules/overprint { Overprint }

pub fn dollars(amount: Int) -> Text {
  if amount < 0 { "−${(-amount).with_commas()}" } else { "${amount.with_commas()}" }
}

pub fn with_sign(change: Int) -> Text {
  if change > 0 { "+{change}" } else if change < 0 { "−{-change}" } else { "0" }
}

pub fn deadline(due_on: Int, today: Int) -> Text {
  match due_on - today {
    0 => "due today"
    1 => "due tomorrow"
    else => "due in {due_on - today} days"
  }
}

pub fn describe(overprint: Overprint) -> Text {
  if overprint.inks.is_empty() { "Bare paper" } else { ink.names(overprint.inks) }
}

expect dollars(1200) == "$1,200" and dollars(-7) == "−$7"

expect [4, 5, 7].map(due_on => deadline(due_on, 4))
  == ["due today", "due tomorrow", "due in 3 days"]
