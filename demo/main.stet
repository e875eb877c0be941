// A small hotel. Two clerks race for a room, and then a porter waits for requests.

import optimistic { Store, Transaction, Wait, with_prefix }
import tasks
import optimistic/sharing { SharedStore, atomically }

shared port Requests = SharedStore<Text, Text>

fn book_if_empty(edit tx: Transaction<Text, Text>, room: Str, guest: Str) {
  if tx.scan(with_prefix("{room}/")).is_empty() { tx.put("{room}/{guest}", "booked") }
}

// Both clerks find the room empty. They write different keys, but only the first can commit.
fn race_for_a_room() {
  var rooms = Store<Text, Text>.new()
  var first = rooms.begin(), second = rooms.begin()
  book_if_empty(edit first, "attic", "ann")
  book_if_empty(edit second, "attic", "bo")

  _ = rooms.commit(first)
  Console.print("Ann has the attic")
  _ = rooms.commit(second) catch conflict {
    Console.print("Bo is refused: {conflict}")
    return
  }
}

// Removes the first request in a queue, or waits for there to be one.
fn take_request(edit tx: Transaction<Text, Text>, queue: Str) -> Text {
  [request] = tx.scan(with_prefix(queue), limit: 1) else fail Wait {}
  tx.remove(request.key)
  request.value
}

fn work_as_porter() {
  for _ in 0..3 {
    request = atomically(
      Requests,
      tx => tx.or_else(
        branch => take_request(edit branch, "urgent/"),
        branch => take_request(edit branch, "routine/"),
      ),
    )

    Console.print("The porter brings {request}")
  }
}

fn ring_for_service() {
  _ = tasks.sleep(10ms)
  atomically(Requests, tx => {
    tx.put("routine/1", "towels")
    tx.put("urgent/1", "a mop")
  })

  _ = tasks.sleep(10ms)
  atomically(Requests, tx => tx.put("routine/2", "tea"))
}

fn main() {
  race_for_a_room()
  with Requests = SharedStore<Text, Text>.new() { tasks.all(work_as_porter, ring_for_service) }
}
