// Two teams have sorted their customers into groups. This works out where they agree.
import groupings { Grouping }

fn main() {
  all_sales = Grouping<Text>.of_labels([
    ("Ann", "north"),
    ("Bo", "north"),
    ("Cy", "north"),
    ("Di", "south"),
    ("Ed", "east"),
    ("Flo", "west"),
    ("Gus", "west"),
    ("Hal", "abroad"),
    ("Ivy", "online"),
    ("Jo", "online"),
  ])

  support =
    Grouping<Text>.of([["Ivy"], ["Hal", "Gus"], ["Flo"], ["Ed", "Di"], ["Cy"], ["Bo", "Ann"]])

  // Support hasn't heard of Jo, and only groupings of the same items can be compared.
  sales = all_sales.restricted_to(support.items())

  Console.print("Both support:    {sales.common_refinement(support)}")
  Console.print("Trusting either: {sales.common_coarsening(support)}")
  match sales.subdivides(support) {
    :yes => Console.print("Sales only subdivides support's groups.")
    :no(a, b) => Console.print("Sales has {a} with {b}, and support doesn't.")
  }

  Console.print("Disputed pairs: {sales.disputed_pairs(support)}")
  Console.print("Customers to move: {sales.fewest_moves(support)}")
  for change in sales.changes_to(support) { Console.print("{change}") }
}
