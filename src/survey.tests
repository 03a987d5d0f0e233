import ./samples { parse }

fn read_survey(rows: Str) -> Survey { Survey(parse("name,x,y,value\n{rows}", "value")) }

test "every sample at a disputed location is named, and no other" {
  rows = "A,0,0,10\nB,5,5,7\nC,0.0,-0,12\nD,9,9,1\nE,5,5,7.5\nF,0,0,10\nG,9,9,1\n"
  _ = read_survey(rows) catch Disagreement(disagreement) {
    expect disagreement.message() == """
      samples at one location disagree, and are never averaged:
        at (0, 0): A (line 2) reads 10, C (line 4) reads 12, F (line 7) reads 10
        at (5, 5): B (line 3) reads 7, E (line 6) reads 7.5
      Correct or remove the wrong ones, and run again.
      """
    return
  }

  panic("the samples were accepted")
}

test "samples that agree count once" {
  survey = read_survey("A,1,2,10\nB,2,1,11\nC,1.0,2e0,10.00\n")
  expect survey.samples.map(sample => sample.name) == ["A", "B"]
}

test "positions are the same if they match to six places" {
  expect read_survey("A,0.3,0,1\nB,0.30000000000000004,0,2\n") fails Disagreement { .. }
  expect read_survey("A,0.3,0,1\nB,0.300001,0,2\n").samples.size == 2
}

test "a name can't hide the others from a terminal, or break their line" {
  _ = read_survey(
    "A\u{1b}[8m,0,0,10\n\"Row 2\u{b}top\",0,0,11\n"
  ) catch Disagreement(disagreement) {
    expect disagreement.message().lines()[1]
      == "  at (0, 0): A\u{fffd}[8m (line 2) reads 10, Row 2\u{fffd}top (line 3) reads 11"
    return
  }

  panic("the samples were accepted")
}
