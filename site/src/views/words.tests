import ../rules/halls { unnamed }
import ../rules/surface { Surface }

expect [signed(-3.5), signed(0), signed(2.1)] == ["−3.5", "0.0", "+2.1"]

test "each surface has its own name" {
  surfaces: List<Surface> = [:front_wall, :roof, :rear_wall, :floor, :panel(:h)]
  expect surfaces.map(it => it.phrase(unnamed))
    == ["the front wall", "the roof", "the rear wall", "the floor", "Panel H"]
}

expect runs([]) == ""
expect runs([1, 2, 3, 7, 9, 10]) == "1–3, 7, 9–10"

test "runs name each number that they're given, and no other" (is_named: [Bool; 12]) {
  numbers = List.filled_by(12, i => i + 1).filter(number => is_named[number - 1])
  var named = List<Int>()
  for run in runs(numbers).replace(",", "").replace("–", "-").words() {
    (first, last) = run.cut('-')
    for number in (first.to_int() else 0)..=((last else first).to_int() else 0) {
      named.push(number)
    }
  }

  expect named == numbers
}
