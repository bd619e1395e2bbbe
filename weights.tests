test "weights are looked up by option, and one that isn't listed weighs nothing" {
  weights = Weights<Text>.new([("a", 3), ("b", 0), ("c", 4)])
  expect weights.total == 7
  expect ["a", "b", "c", "d"].map(option => weights.weight(option)) == [3, 0, 4, 0]
  expect weights.by_option.keys() == ["a", "c"]
}

test "weights that describe no random choice are refused" {
  expect Weights<Text>.new([]) fails :no_positive_weight
  expect Weights<Text>.new([("a", 0)]) fails :no_positive_weight
  expect Weights<Text>.new([("a", 2), ("b", -1)]) fails :negative(1)
  expect Weights<Text>.new([("a", 0), ("b", 1), ("a", 1)]) fails :repeated(2)
  expect Weights<Text>.new([("a", each(0, 1)), ("b", 1), ("a", each(0, 1))]) fails :repeated(2)
}

test "the total can be as large as an Int, and no larger" {
  expect Weights<Text>.new([("a", Int.max_value() - 1), ("b", 1)]).total == Int.max_value()
  expect Weights<Text>.new([("a", Int.max_value()), ("b", 1)]) fails :total_too_large
}

test "a refusal says what was wrong" {
  expect "{WeightsError.negative(1)}" == "the weight at position 1 is negative"
  expect "{WeightsError.repeated(2)}" == "the option at position 2 was already listed"
  expect "{WeightsError.no_positive_weight}" == "no option has a positive weight"
  expect "{WeightsError.total_too_large}" == "the weights add up to more than 9223372036854775807"
}

test "weights with several faults are refused for the first position that has one" {
  expect Weights<Text>.new([("a", 1), ("a", 1), ("b", -1)]) fails :repeated(1)
  expect Weights<Text>.new([("a", 1), ("a", -1)]) fails :negative(1)
  expect Weights<Text>.new([("a", Int.max_value()), ("b", 1), ("c", -1)]) fails :total_too_large
}
