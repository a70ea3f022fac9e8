// The prices that everyone has posted for a race, and the tickets that are left at each.
import ./bet { Bet, Price, Seat, Tickets, max_tickets }
import ./card { Card, hand_size }

// Without this, a player could buy at 0 and sell at 100, and never be caught.
pub const max_spread = 10

pub type Slot = Int where 0 <= it < hand_size  // which of the race's cards

// What players call each slot.
pub const letters: [Str; hand_size] = ["A", "B", "C", "D", "E"]

// A bookmaker buys tickets at the bid, and sells them at the ask.
pub data Quote { bid: Price, ask: Price } where is_fair_spread(bid, ask)

pub fn is_fair_spread(bid: Price, ask: Price) -> Bool { 0 <= ask - bid <= max_spread }

// What the hunter does.
pub table Side | preposition: Str {
  buy          | "from"
  sell         | "to"
}

// One of a bookmaker's prices.
pub data Offer { side: Side, slot: Slot, maker: Seat }

// One line of a bundle.
pub data Leg { offer: Offer, tickets: Tickets }

pub type Unavailable = own_price | too_few_left(Offer, Int)

pub type Market {
  pub readonly cards: List<Card>,
  pub readonly quotes: List<List<Quote>>,  // by seat, and then by slot
  pub readonly taken: List<Leg> = [],
}
  // No bookmaker is held to more tickets than a price is good for.
  claim every offer: Offer {
    @taken.sum(leg => if leg.offer == offer { leg.tickets } else { 0 }) <= max_tickets
  }

fn tickets_at(legs: [Leg], offer: Offer) -> Int {
  legs.sum(leg => if leg.offer == offer { leg.tickets } else { 0 })
}

pub fn Market.new(take cards: List<Card>, take quotes: List<List<Quote>>) -> Market {
  Market { cards, quotes }
}

pub fn Market.tickets_left(self, offer: Offer) -> Int { max_tickets - tickets_at(@taken, offer) }

pub fn Market.price(self, offer: Offer) -> Price {
  quote = @quotes[offer.maker][offer.slot]
  if offer.side is :buy { quote.ask } else { quote.bid }
}

// The bet is the one that the leg asks for, at the price that its bookmaker posted.
pub spec fn is_as_posted(market: Market, hunter: Seat, leg: Leg, bet: Bet) -> Bool {
  Offer { side, slot, maker } = leg.offer
  sheet = market.quotes.get(maker) else return false
  quote = sheet.get(slot) else return false
  market.cards.get(slot) == bet.card and bet.tickets == leg.tickets and match side {
    :buy => bet.buyer == hunter and bet.seller == maker and bet.price == quote.ask
    :sell => bet.seller == hunter and bet.buyer == maker and bet.price == quote.bid
  }
}

pub fn Market.bet_for(self, hunter: Seat, leg: Leg) -> Bet {
  claim is_as_posted(self, hunter, leg, result)

  Offer { side, slot, maker } = leg.offer
  (buyer, seller) = if side is :buy { (hunter, maker) } else { (maker, hunter) }
  Bet { card: @cards[slot], buyer, seller, price: @price(leg.offer), tickets: leg.tickets }
}

pub fn Market.bets_for(self, hunter: Seat, legs: [Leg]) -> List<Bet> {
  claim result.size == legs.size
  claim every at, leg in legs { is_as_posted(self, hunter, leg, result[at]) }

  legs.map(leg => @bet_for(hunter, leg))
}

// The legs are all at rivals' prices, and together they take no price past its three tickets.
pub spec fn is_on_offer(market: Market, hunter: Seat, legs: [Leg]) -> Bool {
  every leg in legs {
    leg.offer.maker != hunter and tickets_asked(market.taken + legs, leg.offer) <= 3
  }
}

pub spec fn tickets_asked(legs: [Leg], offer: Offer) -> Int {
  legs.sum(leg => if leg.offer == offer { leg.tickets } else { 0 })
}

// Says why a hunter can't have these legs, if they can't.
pub fn Market.obstacle(self, hunter: Seat, legs: [Leg]) -> Unavailable? {
  claim (result is none) == is_on_offer(self, hunter, legs)

  if legs.any(leg => leg.offer.maker == hunter) { return :own_price }
  short = try legs.first_where(leg => tickets_at(legs, leg.offer) > @tickets_left(leg.offer))
  :too_few_left(short.offer, @tickets_left(short.offer))
}

// Uses up the legs' tickets, or else none of them.
pub fn Market.fill(edit self, hunter: Seat, legs: [Leg]) fails Unavailable {
  claim succeeds == is_on_offer(old self, hunter, legs)
  claim if fails { self == old self }
  claim if succeeds { self == Market { ..old self, taken: old @taken + legs } }

  if @obstacle(hunter, legs) is some(obstacle) { fail obstacle }
  @taken.extend(legs)
}
