// Two teams have sorted their customers into groups. This works out where they agree.
import groupings { Grouping }

fn main() {
  sales_rows: List<(Text, Text)> = [
    ("Ann", "north"),
    ("Bo", "north"),
    ("Cy", "north"),
    ("Di", "south"),
    ("Ed", "east"),
    ("Flo", "west"),
    ("Gus", "west"),
    ("Hal", "abroad"),
    ("Ivy", "online"),
    ("Jo", "online"),
  ]

  all_sales = Grouping<Text>.of_labels(sales_rows)
  support =
    Grouping<Text>.of([["Ivy"], ["Hal", "Gus"], ["Flo"], ["Ed", "Di"], ["Cy"], ["Bo", "Ann"]])

  // Support hasn't heard of Jo, and only groupings of the same items can be compared.
  sales = all_sales.restricted_to(support.items())

  Console.print("Both support:    {sales.common_refinement(support)}")
  Console.print("Trusting either: {sales.common_coarsening(support)}")
  match sales.subdivides(support) {
    :yes => Console.print("Sales only subdivides support's groups.")
    :no(a, b) => Console.print("Sales has {a} with {b}, and support doesn't.")
  }

  Console.print("Disputed pairs: {sales.disputed_pairs(support)}")
  Console.print("Customers to move: {sales.fewest_moves(support)}")
  for change in sales.changes_to(support) { Console.print("{change}") }

  // Sales adopts support's groups, without moving three key accounts, and keeps its own names.
  plan = sales.plan_to(support, must_stay: ["Cy", "Di", "Gus"])
  Console.print("{plan}")
  Console.print("Once Ann and Ed have moved: {plan.stage(["Ann", "Ed"])}")

  rows = sales_rows.filter(((customer, _)) => sales.has(customer))
  for move in plan.names(rows, spare_names: ["central", "coast"]).moves { Console.print("{move}") }
}
