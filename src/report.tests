// Compares what a route's check warns of with the sheets that take each way through it.
import random
import ./printed { played, rows }

const drawn_fields: List<Text> = ["z", "c0", "y", "c1", "x", "c2", "c3", "c4"]
const max_ifs = 5

// A route in the making. Each `if` tests a flag of its own, so some proposal takes each way
// through.
type DrawnRoute { rng: random.Rng, steps: Int = 0, ifs: Int = 0 }

fn DrawnRoute.step(edit self) -> Text {
  @steps += 1
  if @rng.chance(0.1) { return "s{@steps}: p" }
  "s{@steps}: p covers " + @rng.sample(drawn_fields, 1 + @rng.below(4)).join(", ")
}

fn DrawnRoute.block(edit self, depth: Int) -> Text {
  var text = "\{\n"
  for _ in 0..@rng.below(4) { text.add(@part(depth - 1) + "\n") }
  text + "}"
}

fn DrawnRoute.part(edit self, depth: Int) -> Text {
  if depth == 0 or @rng.chance(0.3) { return @step() }
  if @ifs < max_ifs and @rng.chance(0.7) { return @branches(depth) }
  (if @rng.chance(0.5) { "parallel " } else { "sequence " }) + @block(depth)
}

fn DrawnRoute.branches(edit self, depth: Int) -> Text {
  @ifs += 1
  then = "if c{@ifs - 1} " + @block(depth)
  if @rng.chance(0.2) { return then }
  "{then} else "
    + if @ifs < max_ifs and @rng.chance(0.3) { @branches(depth) } else { @block(depth) }
}

test "a route's check warns of just the fields that some sheet leaves uncovered" (seed: u64) {
  var drawn = DrawnRoute { rng: random.new(seed) }
  source = drawn_fields.map(field => "field {field}: flag\n").join("")
    + "people p\nroute \{\n{drawn.part(3)}\n{drawn.step()}\n{drawn.part(3)}\n}"

  var sheets = List<List<Text>>()
  for way in 0..(1 << max_ifs) {
    flags =
      List.filled_by(max_ifs, at => "c{at} = " + if ((way >> at) & 1) == 1 { "yes" } else { "no" })
    output = played(source, "submit p: x = no, y = no, z = no, " + flags.join(", ")).text()
    sheets.push(rows(output, "Fields that no step on the route covers"))
  }

  check = describe_route(route.parse(source))
  always = drawn_fields.filter(field => sheets.all(uncovered => uncovered.has(field)))
  ever = drawn_fields.filter(field => sheets.any(uncovered => uncovered.has(field)))
  expect rows(check, "Fields that no step on the route covers") == always
  expect rows(check, "Fields that some ways through the route don't cover")
    == ever.filter(field => not always.has(field))

  // It goes by the route's shape, even if the conditions can never be met.
  expect describe_route(route.parse(source.replace("if c", "if x and not x and c"))) == check
}
