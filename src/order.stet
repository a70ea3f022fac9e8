// The five runners, and the orders in which they can finish.

pub type Runner = tortoise | hare | fox | badger | duck
pub type Place = Int where 1 <= it <= 5

// Where each runner finished. There are no dead heats.
pub data Order { tortoise: Place, hare: Place, fox: Place, badger: Place, duck: Place }
  where are_different(tortoise, hare, fox, badger, duck)

fn are_different(a: Int, b: Int, c: Int, d: Int, e: Int) -> Bool {
  a != b
    and a != c
    and a != d
    and a != e
    and b != c
    and b != d
    and b != e
    and c != d
    and c != e
    and d != e
}

pub fn Order.place(self, runner: Runner) -> Place {
  match runner {
    :tortoise => @tortoise
    :hare => @hare
    :fox => @fox
    :badger => @badger
    :duck => @duck
  }
}

// Names the runners from first to last.
Order is Shown {
  fn text(self) -> Text {
    Runner.all.sorted_by(runner => @place(runner)).map(runner => runner.name).join(", ")
  }
}

pub type EveryOrder { pub readonly list: List<Order> }
  // To check a bet against this list is to check it against anything that can happen.
  claim every order: Order { @list.has(order) }

pub const orders: EveryOrder = list_orders()

// Counts through the five-digit numbers in base 5, and keeps those whose digits all differ.
fn list_orders() -> EveryOrder {
  var list = List<Order>()
  for n in 0..3125 {
    invariant every order: Order {
      if number_of(order) < n { list.has(order) }
    }

    (tortoise, hare, fox) = (n / 625 + 1, n / 125 % 5 + 1, n / 25 % 5 + 1)
    (badger, duck) = (n / 5 % 5 + 1, n % 5 + 1)
    if are_different(tortoise, hare, fox, badger, duck) {
      list.push(Order { tortoise, hare, fox, badger, duck })
    }
  }

  EveryOrder { list }
}

spec fn number_of(order: Order) -> Int {
  (order.tortoise - 1) * 625
    + (order.hare - 1) * 125
    + (order.fox - 1) * 25
    + (order.badger - 1) * 5
    + order.duck
    - 1
}

expect orders.list.size == 120

expect "{Order { tortoise: 2, hare: 5, fox: 1, badger: 4, duck: 3 }}"
  == "fox, tortoise, duck, badger, hare"
