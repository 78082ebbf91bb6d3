import ./fixtures { tree_of, world_of }

const shop = """
  selector shop
    sequence escape
      if fire
      do flee
    sequence serve
      if customer
      do greet
      do sell for 2
    do sweep
  """

const flee = 3
const greet = 6
const sell = 7
const sweep = 8

// The greeting is the only action that's done.
fn decide_from(tree: Tree, world: World, bookmark: Size?) -> Decision {
  is_done = List.filled_by(tree.rows.size, row => row == greet)
  decide(tree, world, Progress { bookmark, is_done })
}

test "a selector takes the first child that doesn't fail" {
  tree = tree_of(shop)
  expect decide_from(tree, world_of("fire customer"), none).action == flee
  expect decide_from(tree, world_of("customer"), none).action == greet
  expect decide_from(tree, world_of("customer", blocked: "greet"), none).action == sweep
  expect decide_from(tree, world_of("", blocked: "sweep"), none).action is none
}

test "each row is marked with how it fared" {
  marks = decide_from(tree_of(shop), world_of("customer"), none).marks
  expect marks.map(mark => mark.name).join(" ")
    == "acting failed failed unvisited acting succeeded acting unvisited unvisited"
}

test "only a reactive selector goes back to a higher priority" {
  expect decide_from(tree_of(shop), world_of("fire"), sell).action == sell
  expect decide_from(tree_of("reactive {shop}"), world_of("fire"), sell).action == flee
  expect decide_from(tree_of("reactive {shop}"), world_of(""), sell).action == sell
}

test "a reactive sequence rechecks its conditions, and doesn't repeat its actions" {
  tree = tree_of(shop.replace("sequence serve", "reactive sequence serve"))
  expect decide_from(tree, world_of("customer", blocked: "greet"), sell).action == sell
  expect decide_from(tree, world_of(""), sell).action == sweep
}

test "a finished action leads to the next step, or to a fresh start" {
  tree = tree_of(shop)
  expect step_after(tree, greet) == sell
  expect step_after(tree, each(flee, sell, sweep)) is none
}

test "an empty selector fails, and an empty sequence succeeds" {
  expect decide_from(tree_of("selector a"), World {}, none).marks == [:failed]
  expect decide_from(tree_of("sequence a"), World {}, none).marks == [:succeeded]
}
