expect Similarity.between(["a", "b", "a"], ["b", "c", "c"]) == Similarity { shared: 1, total: 3 }
expect Similarity.between(["a"], ["a"]).fraction() == 1
expect Similarity { shared: 99_999, total: 100_000 }.fraction() == 0.9999

test "a similarity that equals the threshold meets it" {
  expect Similarity { shared: 7, total: 10 }.meets(0.7)
  expect not Similarity { shared: 69_999, total: 100_000 }.meets(0.7)
}

test "similarities are ordered by their exact values" {
  expect Similarity { shared: 70_001, total: 100_000 }.is_above(Similarity { shared: 7, total: 10 })
  expect not Similarity { shared: 14, total: 20 }.is_above(Similarity { shared: 7, total: 10 })
}
