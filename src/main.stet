fn main() { Console.print("Brace the Giant Kite") }
