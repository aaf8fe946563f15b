test "a cell reads its own unit, unless the text names another" {
  expect read_amount("250", :grams) == :weight(250_000)
  expect read_amount("2.5", :percentage) == :share(25_000)
  expect read_amount(" 1.2 KG ", :percentage) == :weight(1_200_000)
  expect read_amount("55 %", :grams) == :share(550_000)
  expect read_amount(".5g", :percentage) == :weight(500)
}

test "eggs can be typed by the egg" {
  text = each("6 eggs", "6egg", "6x")
  expect read_amount(text, :grams, noun: "egg", each: 50_000) == :counted(300_000)
  expect read_amount(text, :grams) fails Declined { .. }
}

test "a comma marks thousands or decimals" {
  expect ["1,250", "1,250.5", "1,25", "0,250", "1250,5"].map(text => read_weight(text))
    == [1_250_000, 1_250_500, 1250, 250, 1_250_500]

  expect read_pieces("1,200") == 1200
}

test "what isn't an amount is declined" {
  text = each("", "lots", "1.2.3", "1,2,3", "5-2", ".", "½", "1e3", "1.5,5")
  expect read_amount(text, :grams) fails Declined { .. }
}

test "the reason says what was wrong" {
  expect read_weight("-5") fails Declined { reason: "An amount can't be negative." }
  expect read_weight("5%") fails Declined { reason: "Type this in grams." }
  expect read_weight("99999999999999999999999") fails Declined {
    reason: "A weight can be at most 1,000 kg.",
  }

  expect read_share("1001") fails Declined { reason: "A percentage can be at most 1,000%." }
}

test "pieces are whole, and there is at least one" {
  text = each("0", "2.5", "-3", "10001", "")
  expect read_pieces(text) fails Declined { .. }
}

test "what the page writes reads back the same" (weight: Weight, share: Share) {
  expect read_weight(grams(weight)) == weight
  expect read_share(exact_percentage(share)) == share
}

test "a percentage is shown to a tenth, or to a hundredth if it's under 3%" (share: Share) {
  half_place = if share < 29_950 { 50 } else { 500 }
  expect (read_share(percentage(share)) - share).abs() <= half_place
}

test "no text makes the reader panic" (text: Text) {
  _ = read_amount(text, :grams, noun: "egg") catch _ { return }
}

expect [0, 500, 1_234_500, -38_000].map(grams) == ["0", "0.5", "1,234.5", "−38"]
expect [0, 18_549, 99_960, 487_650].map(percentage) == ["0.00", "1.85", "10.0", "48.8"]
expect [29_949, 29_950, 9_999_500, -12_350].map(percentage) == ["2.99", "3.0", "1,000.0", "−1.24"]
expect [499_999, 500_000, 1_234_400_000].map(whole_grams) == ["0", "1", "1,234"]
