test order {
  1, 2 => :earlier
  2, 2 => :together
  2, 1 => :later
  0, 1 => :earlier
  1, 0 => :later
  0, 0 => :unknown
}
