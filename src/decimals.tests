import server/scenarios { CommandResult, run_command, write_file }
import ./folders { files_in }
import ./main { one_strip, with_description }
import ./model

test "a weight that divides exactly isn't changed" {
  expect divide([3, -1, -1, -1, 0], 4, 4) == [7500, -2500, -2500, -2500, 0]
  expect divide([0, -1, 1], 1, 9) == [0, -1_000_000_000, 1_000_000_000]
  expect divide([], 1, 4) == []
}

test "thirds still add up to zero, and nothing is carried into a zero weight" {
  expect divide([0, 2, 0, -1, -1, 0], 3, 4) == [0, 6667, 0, -3334, -3333, 0]
  expect divide([1, 0, 1, 0, -2], 3, 5) == [33_333, 0, 33_334, 0, -66_667]
}

// With four places, 32 contacts give ties, and 6,667 give the most error to share out.
test "an average's row adds up to zero, stays close, and loses no contact" {
  contacts = each(2, 3, 7, 32, 117, 6667, 8191, 8192)
  (places, one) = each((4, 10_000), (6, 1_000_000), (9, 1_000_000_000))
  (own, sign) = (each(0, contacts / 2, contacts - 1), each(1, -1))
  weights = List.filled_by(contacts, at => sign * if at == own { 1 - contacts } else { 1 })
  rounded = divide(weights, contacts, places)
  expect rounded.size == contacts and rounded.sum() == 0
  for at, units in rounded {
    expect (units * contacts - weights[at] * one).abs() < contacts
    expect units.sign() == weights[at].sign()
  }
}

test "all of a group's rows use the same rounded average" {
  (contacts, sign) = (each(3, 32, 117), each(1, -1))
  average = divide(List.filled(contacts, sign), contacts, 4)
  for own in 0..contacts {
    weights = List.filled_by(contacts, at => sign * if at == own { 1 - contacts } else { 1 })
    var rounded = divide(weights, contacts, 4)
    rounded[own] += sign * 10_000
    expect rounded == average
  }
}

test "a weight has one digit before the point and all its places after, unless it's zero" {
  expect [0, 1, -1, 7500, -10_000].map(units => text(units, 4))
    == ["0", "0.0001", "-0.0001", "0.7500", "-1.0000"]
  expect [0, 122_070, -500_000_000, 1_000_000_000].map(units => text(units, 9))
    == ["0", "0.000122070", "-0.500000000", "1.000000000"]
}

fn first_recipe(table: Str) -> Text { files_in("maps")["weights-{table}.csv"].lines()[1] }

test "a decimals line divides the weights, and either form replaces the other" with scenarios {
  chart = """
    Bank  Sockets  Channels  Cable    Contacts  Notes
    A     1..4     1..4      S/1      S1..4
    A     5        5         (empty)

    """
  chart_with_aux = """
    Bank  Sockets  Channels  Cable  Contacts  Notes
    A     1..4     1..4      S/1    S1..4     faulty: S2 S3
    A     5        5         (aux)  ECG

    """
  whole = "{one_strip}polarity contact-minus-average\n"
  with_description("{whole}decimals 4\n", () => {
    expect run_command("in --out maps") == CommandResult { stdout: chart }
    expect first_recipe("common-average") == "S1-avg(all),1,0.7500,-0.2500,-0.2500,-0.2500,0"
    expect first_recipe("bipolar") == "S1-S2,1,1.0000,-1.0000,0,0,0"

    write_file("in", whole)
    expect run_command("in --out maps --replace") == CommandResult { stdout: chart }
    expect first_recipe("common-average") == "S1-avg(all),4,3,-1,-1,-1,0"

    write_file(
      "in",
      "decimals 9  # already divided\n{one_strip}faulty S2..3\naux ECG bank=A socket=5\n",
    )
    expect run_command("in --out maps --replace") == CommandResult { stdout: chart_with_aux }
    expect first_recipe("common-average") == "avg(all)-S1,1,-0.500000000,0,0,0.500000000,0"
  })
}

test "a decimals line changes nothing but the weight tables" (seed: u64) with scenarios {
  drawn = model.random_ward(seed)
  with_description(drawn.text, () => {
    commands = ["in", "in --freeze", "in --out maps --replace"]
    outcomes = commands.map(command => run_command(command))
    earlier = files_in("maps")
    write_file("in", drawn.text_with_decimals(seed).0)
    expect commands.map(command => run_command(command)) == outcomes
    later = files_in("maps")
    expect later.size == if drawn.can_fit() { 9 } else { 0 }
    for name, text in later {
      if not name.starts_with("weights-") { expect text == earlier[name] }
    }
  })
}
