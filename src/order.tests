fn parse(lists: [Text]) -> Orders { Orders.parse(["a", "b", "c", "d", "e, f"], lists) }

test "an order is a step between each two labels" {
  orders = parse(["c, a,\"e, f\""])
  expect orders.steps == [Step { lighter: 2, darker: 0 }, Step { lighter: 0, darker: 4 }]
  expect orders.headroom == [1, 0, 2, 0, 0]
}

test "orders may share labels and steps" {
  orders = parse(["a,d", "a,b", "b,c,d", "a,b"])
  expect orders.steps.size == 4 and orders.headroom == [3, 2, 1, 0, 0]
}

test "a bad list is refused" {
  expect parse([each("", "a", "a b", "a,b\nc,d", "a,\"b")]) fails :not_a_list(_)
  expect parse(["a,z"]) fails :unknown_label("z")
  expect parse(["a,b,"]) fails :unknown_label("")
}

test "a loop is refused, with a label that's part of it" {
  expect parse(["a,a"]) fails :loops_through("a")
  expect parse(["a,b,c", "c,d", "c,b"]) fails :loops_through("b")
}

type Label = a | b | c | d

test "orders are accepted just when some ranking obeys them" (pairs: List<(Label, Label)>) {
  can_rank = List.filled_by(256, ranks => ranks).any(ranks => {
    pairs.all(((low, high)) => (ranks >> (2 * Int(low))) & 3 < (ranks >> (2 * Int(high))) & 3)
  })

  orders = parse(pairs.map(((low, high)) => "{low.name},{high.name}")) catch _ {
    expect not can_rank
    return
  }

  expect can_rank
  expect pairs.all(((low, high)) => orders.headroom[Int(low)] > orders.headroom[Int(high)])
}
