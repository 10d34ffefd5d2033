// Which customer is being served, which the page's address says, and the scores that are saved.
import router
import storage
import ./catalog { Customer, Puzzle, order_book, puzzle_for }
import ./scores { Scores }

const walk_in_numbers = 99_999

live saved = storage.slot("carnations.scores", Scores {})
pub live scores = @saved.value

pub live asked_for: Customer? = if router.query("walk-in")?.to_int() is some(number) {
  Customer.walk_in(number)
} else {
  router.query("order")?.to_int().map(number => Customer.booked(number))
}

pub fn address_of(customer: Customer) -> Href {
  match customer {
    :booked(number) => "?order={number}"
    :walk_in(number) => "?walk-in={number}"
  }
}

// If the address names no order, this sends the page on to the first one that hasn't been filled.
pub fn find_puzzle() -> Puzzle? {
  if @asked_for is some(customer) and puzzle_for(customer) is some(puzzle) { return puzzle }
  router.replace(address_of(:booked(@scores.first_unfilled())))
  none
}

pub fn record(customer: Customer, moves: Int) {
  if customer is :booked(number) { @saved.change(it => it.record(number, moves)) }
}

// After the book's last order, there are only walk-ins.
pub fn next_in_book(customer: Customer) -> Customer? {
  if customer is :booked(number) and number < order_book.size { :booked(number + 1) } else { none }
}

pub fn serve(customer: Customer) { router.push(address_of(customer)) }

pub fn serve_walk_in() { serve(:walk_in(1 + Random.below(walk_in_numbers))) }
