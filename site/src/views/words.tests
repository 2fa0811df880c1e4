import ../rules/halls { unnamed }
import ../rules/surface { Surface }

expect [signed(-3.5), signed(0), signed(2.1)] == ["−3.5", "0.0", "+2.1"]

test "each surface has its own name" {
  surfaces: List<Surface> = [:front_wall, :roof, :rear_wall, :floor, :panel(:h)]
  expect surfaces.map(it => it.phrase(unnamed))
    == ["the front wall", "the roof", "the rear wall", "the floor", "Panel H"]
}
