// Compares publishers and plain subscribers with a plain list of clients.
import server/scenarios
import ./generations { Generation, numbered }
import ./steps { leave, receive, send, send_last, with_server }

type TopicName = orders | refunds
type Slot = Int where 0 <= it < 5
type ClientStep = join(Slot, TopicName, Generation, is_publisher: Bool) | leave(Slot)
type ClientSteps = List<ClientStep> where it.size <= 16
data Client { slot: Slot, topic: TopicName, generation: Generation, is_publisher: Bool }

fn breaks(publisher: Client, subscriber: Client) -> Bool {
  hears(subscriber, publisher)
    and publisher.generation == :widened
    and subscriber.generation != :widened
}

fn hears(subscriber: Client, publisher: Client) -> Bool {
  publisher.is_publisher and not subscriber.is_publisher and publisher.topic == subscriber.topic
}

// Every publisher sends two events in one write, and then every client reads what it was sent.
fn expect_events_to_arrive(clients: [Client], edit last_number: Int) {
  var due: List<Text> = List.filled(5, "")
  for publisher in clients.filter(client => client.is_publisher) {
    listeners = clients.filter(client => hears(client, publisher))
    numbers = [last_number + 1, last_number + 2]
    last_number += 2
    lines = numbers.map(n => "send {numbered(publisher.generation, n)}").join("\n")
    expect send("{publisher.slot}", lines) == "ok {listeners.size}\n".repeat(2)
    for listener in listeners {
      for n in numbers {
        due[listener.slot].add("event {numbered(listener.generation, n)}\n")
      }
    }
  }

  for client in clients { expect receive("{client.slot}") == due[client.slot] }
}

test "the broker behaves as a plain list of clients does" (steps: ClientSteps) with scenarios {
  with_server(() => {
    var clients = List<Client>(), last_number = 0
    for step in steps {
      if step is :join(slot, _, _, _) | :leave(slot) and clients.any(each => each.slot == slot) {
        leave("{slot}")
        clients.retain(client => client.slot != slot)
      }

      if step is :join(slot, topic, generation, is_publisher) {
        client = Client { slot, topic, generation, is_publisher }
        line = "{if is_publisher { "publish" } else { "subscribe" }} {topic} {generation.declared}"
        if clients.any(other => breaks(client, other) or breaks(other, client)) {
          expect send_last("{slot}", line).contains("refused incompatible")
        } else {
          expect send("{slot}", line) == "ok\n"
          clients.push(client)
        }
      }

      expect_events_to_arrive(clients, edit last_number)
    }
  })
}
