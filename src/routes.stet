// Follows a chain of orders from one address to its end.
import ./directions { direction_at }
import ./disputes { has_conflict }
import ./orders { Order }
import ./rivals { is_leading }

pub type Outcome =
  | deliver(address: Text)
  | hold_disputed(address: Text, rivals: List<Order>)
  | hold_looping(address: Text)   // The chain has come back to this address.
  | hold_untraced(address: Text)  // The chain ends here, but the resident doesn't live here.

pub data Route { hops: List<Order>, outcome: Outcome }

// The hops from the first that leaves `address`, which the route has come back to.
pub fn Route.loop_from(self, address: Str) -> [Order] {
  first = @hops.find_where(hop => hop.form.from == address)
    else panic("a loop comes back to an address that it left")
  @hops[first..]
}

// The address in a hold's words, or all of its loop's. A delivered letter has none.
pub fn Route.hold_addresses(self) -> List<Text> {
  claim every address: Text { result.has(address) == @is_held_at(address) }

  match @outcome {
    :deliver(_) => []
    :hold_disputed(address, _) | :hold_untraced(address) => [address]
    :hold_looping(address) => @loop_from(address).map(hop => hop.form.from)
  }
}

pub spec fn Route.is_held_at(self, address: Str) -> Bool {
  match @outcome {
    :deliver(_) => false
    :hold_disputed(end, _) | :hold_untraced(end) => address == end
    :hold_looping(end) => any at in 0..@hops.size {
      @hops[at].form.from == address and any first in 0..=at { @hops[first].form.from == end }
    }
  }
}

// The orders in a hold's words.
pub fn Route.named_orders(self) -> [Order] {
  claim every order: Order { result.has(order) == @names(order) }

  match @outcome {
    :deliver(_) | :hold_untraced(_) => []
    :hold_disputed(_, rivals) => rivals
    :hold_looping(address) => @loop_from(address)
  }
}

pub spec fn Route.names(self, order: Order) -> Bool {
  match @outcome {
    :deliver(_) | :hold_untraced(_) => false
    :hold_disputed(_, rivals) => rivals.has(order)
    :hold_looping(end) => any at in 0..@hops.size {
      @hops[at] == order and any first in 0..=at { @hops[first].form.from == end }
    }
  }
}

// Where a letter is once it has taken these hops.
pub spec fn end_of(first_address: Str, hops: [Order]) -> Str {
  if hops.last() is some(hop) { hop.form.to } else { first_address }
}

pub spec fn passes_through(first_address: Str, hops: [Order], address: Str) -> Bool {
  address == first_address or any hop in hops { hop.form.to == address }
}

pub spec fn is_chain(first_address: Str, hops: [Order]) -> Bool {
  every at in 0..hops.size { hops[at].form.from == end_of(first_address, hops[..at]) }
}

pub spec fn may_be_followed(standing: [Order], order: Order) -> Bool {
  is_leading(standing, order) and not has_conflict(standing, order.form.from)
}

// A letter is delivered only where no order leads away, or where the leading one keeps it there.
pub spec fn is_route(standing: [Order], first_address: Str, route: Route) -> Bool {
  is_chain(first_address, route.hops)
    and (every hop in route.hops {
      may_be_followed(standing, hop) and hop.form.from != hop.form.to
    })
    and if route.outcome is :deliver(end) {
      end == end_of(first_address, route.hops) and is_final(standing, end)
    } else {
      true
    }
}

spec fn is_final(standing: [Order], end: Str) -> Bool {
  (every order in standing { order.form.from != end }) or any order in standing {
    order.form.from == end and order.form.to == end and may_be_followed(standing, order)
  }
}

pub fn follow(standing: [Order], first_address: Str) -> Route {
  claim is_chain(first_address, result.hops)
  claim every hop in result.hops { direction_at(standing, hop.form.from) == :forward(hop) }
  claim match result.outcome {
    :deliver(end) => end == end_of(first_address, result.hops)
      and direction_at(standing, end) is :no_order | :keep(_)
    :hold_disputed(end, rivals) =>
      end == end_of(first_address, result.hops) and direction_at(standing, end) == :disputed(rivals)
    :hold_looping(end) => end == end_of(first_address, result.hops)
      and any hop in result.hops { hop.form.from == end }
    :hold_untraced(_) => false
  }

  claim is_route(standing, first_address, result)
  claim every at in 1..result.hops.size { result.hops[at].form.from != first_address }

  var hops = List<Order>(), visited = Set<Text>(), address: Text = first_address
  while visited.add(address) {
    invariant hops.is_empty() or visited.has(first_address)
    decreases standing.count(order => not visited.has(order.form.from))

    match direction_at(standing, address) {
      :no_order | :keep(_) => return Route { hops, outcome: :deliver(address) }
      :disputed(rivals) => return Route { hops, outcome: :hold_disputed(address, rivals) }
      :forward(order) => {
        address = order.form.to
        hops.push(order)
      }
    }
  }

  Route { hops, outcome: :hold_looping(address) }
}
