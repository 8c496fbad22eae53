import ./fridges { small_fridge }

test "each value is at its index, and the list gives back the stages" {
  values = values_of(small_fridge())
  expect values[index_of(0, :capacity)] == values[0]
  expect values[index_of(1, :knee)] == 50.0 and values[index_of(2, :conductance)] == 0.2
  expect stages_of(values) == small_fridge()
}
