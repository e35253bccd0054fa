expect mg(0) == "0 mg" and mg(1_200) == "1,200 mg"
expect mg(0.05) == "0.05 mg" and mg(12.5) == "12.5 mg" and mg(1_000.25) == "1,000.25 mg"

test "a share is rounded down, and only reads as 0% if nothing is left" {
  expect Stock { original: 1_000, remaining: 500 }.percent() == "50%"
  expect Stock { original: 1_000, remaining: 499.99 }.percent() == "49.9%"
  expect Stock { original: 1_000, remaining: 0.01 }.percent() == "under 0.1%"
  expect Stock { original: 1_000, remaining: 0 }.percent() == "0%"
}
