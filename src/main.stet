import ./basket { Basket }

fn main() { Console.print("{Basket.new()}") }
