// Where comments may go, and that none changes what the rest of the file says.
import random
import ./test_helpers/inputs { mistakes_in }
import ./tokens

// A statement of each kind, broken into lines in each way that can continue one.
fn lines_of(kind: Int, n: Int) -> List<Text> {
  match kind {
    0 => ["N {n} requires A"]
    1 => ["N {n} requires A", "  or B {n}", "\tor C {n}"]
    2 => ["N {n} requires (A or B {n}", ") min C"]
    3 => ["Old {n} becomes B {n}", "  and C {n}"]
    4 => ["safety A", "  , X"]
    else => ["approve N {n}", "  1. A", "  2. B {n}"]
  }
}

const harmless: List<Text> = ["", " \t", "  # or D", "\t#or D"]

// The numbers of the lines that are refused with this word in the message.
fn refused_for(word: Str, lines: [Text]) -> List<Int> {
  mistakes = mistakes_in(lines.join("\n")).filter(it => it.contains(word))
  mistakes.map(it => it.cut(':').0.to_int() else panic("it begins with its line"))
}

fn statements_in(lines: [Text]) -> List<Text> {
  tokens.statements(lines.join("\n")).map(it => it.remaining_text())
}

test "commenting out any lines leaves no other to a statement that it wasn't in" (seed: u64) {
  var rng = random.new(seed)
  var lines: List<Text> = ["X requires A"], kept: List<Text> = ["X requires A"]
  var stranded = List<Int>(), is_ended = false, is_refused = false
  for n in 0..1 + rng.below(5) {
    for at, line in lines_of(rng.below(6), n) {
      while rng.below(3) == 0 { lines.push(harmless[rng.below(harmless.size)]) }
      if rng.below(3) == 0 {
        lines.push(if rng.below(2) == 0 { "#{line}" } else { "# {line}" })
        is_ended = true
        continue
      }

      lines.push(line)
      kept.push(line)
      if at == 0 {
        (is_ended, is_refused) = (false, false)
      } else if is_ended and not is_refused {
        stranded.push(lines.size)  // Each statement is only refused once.
        is_refused = true
      }
    }
  }

  expect refused_for("comment", lines) == stranded
  if stranded.is_empty() { expect statements_in(lines) == statements_in(kept) }
}

test "a comment before the first statement has nothing to end" {
  expect mistakes_in("# Shop rules\n  X requires A\n  or B").is_empty()
}

const valid: List<Text> = [
  "safety A, \"B 1\"",
  "Old becomes A\tand C",
  "X requires \"B 1\" min C+ and",
  "\tany two of (A, D-1, E",
  ") concurrent",
  "approve X waiving D-1",
  "  1. A or \"B 1\"",
]

test "a # anywhere in any line is part of a name, a clear comment, or refused" {
  index = each(0..valid.size)
  line = valid[index]
  inserted = each("#", " #", "# ", "\t#\t", " ## ", " #2 ", " # #\"2")
  for at in 0..=line.size {
    var lines = copy valid
    lines[index] = line[..at] + inserted + line[at..]
    (before, some(after)) = lines[index].cut('#') else panic("one was inserted")
    stands_apart = before.last_bytes(1) is " " | "\t" and after.first_bytes(1) is " " | "\t" | ""
    is_refused = refused_for("quotes", lines).has(index + 1)
    if before.count("\"") % 2 == 1 {
      expect not is_refused and statements_in(lines).any(it => it.contains("#"))
    } else if before.is_blank() or stands_apart {
      var without = copy lines
      without[index] = if before.is_empty() { "#" } else { before }
      expect not is_refused and statements_in(lines) == statements_in(without)
    } else {
      expect is_refused
    }
  }
}
