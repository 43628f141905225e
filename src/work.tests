// The plain version takes cubic time.
type Amounts = List<u8> where it.size <= 40

fn writes(amounts: [u8]) -> List<Work> { amounts.map(amount => Work { written: amount }) }

fn plain_peak(amounts: [u8], rate: Int) -> Int {
  var most = 0
  for start in 0..amounts.size {
    for end in start..=amounts.size {
      most = max(most, amounts[start..end].sum(amount => Int(amount) - rate))
    }
  }

  most
}

test steps_in {
  0ms  => 0
  20ms => 1
  21ms => 2
}

test "a lull doesn't make up for a burst" {
  expect peak(writes([50, 50, 0, 0, 0, 0, 0, 0, 0, 0, 0, 0]), :written, 10) == 80
}

test "the peak is that of the busiest stretch" (amounts: Amounts, rate: u8) {
  expect peak(writes(amounts), :written, rate) == plain_peak(amounts, rate)
}

test "the peak's length is that of a stretch that has it" (amounts: Amounts, rate: u8) {
  length = peak_length(writes(amounts), :written, rate)
  sums = List.filled_by(amounts.size - length + 1, start => {
    amounts[start..start + length].sum(amount => Int(amount) - rate)
  })

  expect sums.has(plain_peak(amounts, rate)) and (length == 0) == (plain_peak(amounts, rate) == 0)
}

test "work ends where the rest first fits the allowance" (amounts: Amounts, rate: u8, allowed: u8) {
  end = busy_until(writes(amounts), :written, rate, allowed)
  expect plain_peak(amounts[end..], rate) <= allowed
  expect end == 0 or plain_peak(amounts[end - 1..], rate) > allowed
}
