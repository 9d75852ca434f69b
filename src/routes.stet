// Follows a chain of orders from one address to its end.
import ./directions { direction_at }
import ./orders { Order }

pub type Outcome =
  | deliver(address: Text)
  | hold_disputed(address: Text, rivals: List<Order>)
  | hold_looping(address: Text)  // The chain has come back to this address.

pub data Route { hops: List<Order>, outcome: Outcome }

pub fn follow(standing: [Order], first_address: Str) -> Route {
  var hops = List<Order>(), visited = Set<Text>(), address: Text = first_address
  while visited.add(address) {
    match direction_at(standing, address) {
      :no_order | :keep(_) => return Route { hops, outcome: :deliver(address) }
      :disputed(rivals) => return Route { hops, outcome: :hold_disputed(address, rivals) }
      :forward(order) => {
        address = order.form.to
        hops.push(order)
      }
    }
  }

  Route { hops, outcome: :hold_looping(address) }
}
