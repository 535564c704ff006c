fn answer_in(heard: Str) -> Answer? { Request.new("c0ffee", "adds").find_answer(heard) }

expect Request.new("c0ffee", "adds up").line == "c0ffee adds up\n"
expect says_ready("\nready\n") and not says_ready("\nread")

test "an answer is found among noise" {
  expect answer_in("pass c0ffee\n") == :passed
  expect answer_in("pass\nno newline: fail c0ffee\nmore") == :failed
}

test "the first of two answers counts" {
  expect answer_in("fail c0ffee\npass c0ffee\n") == :failed
  expect answer_in("pass c0ffee\nfail c0ffee\n") == :passed
}

test "nothing is an answer without the whole token" {
  noise = each("", "pass\n", "pass adds\n", "fail decade\n", "pass c0ffee", "pass c0ffee0\n")
  expect answer_in(noise) is none
}

test "an echo of the request isn't an answer, whatever the test is called" {
  request = Request.new("c0ffee", each("pass", "fail"))
  expect request.find_answer("pass {request.line}") is none
}
