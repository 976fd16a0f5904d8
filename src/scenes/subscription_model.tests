// Compares named subscriptions with plain lists of events.
import server/scenarios
import ./generations { Generation, numbered }
import ./steps { bad_ack, in_use, leave, receive, send, send_last, unknown, visit, with_server }

type SubscriptionName = Int where 0 <= it < 2

type SubscriptionStep =
  | resume(SubscriptionName, Generation)
  | leave(SubscriptionName)
  | forget(SubscriptionName)
  | ack(SubscriptionName, u8)
  | publish(Generation)

type SubscriptionSteps = List<SubscriptionStep> where it.size <= 24

// All that a subscription was ever given, as each event's value and the version that it was sent
// in.
data Place {
  generation: Generation,
  is_connected: Bool = true,
  events: List<(Int, Generation)> = [],
  acknowledged: Int = 0,
}

fn is_too_wide(sent: Generation, reader: Generation) -> Bool {
  sent == :widened and reader != :widened
}

fn Place.lines_after(self, number: Int) -> Text {
  var lines = ""
  for i in number..@events.size {
    lines.add("event {i + 1} {numbered(@generation, @events[i].0)}\n")
  }

  lines
}

fn expect_resume(edit places: Map<Int, Place>, name: Int, generation: Generation) {
  line = "resume t {name} {generation.declared}"
  edit place = places.get(name) else {
    expect send("{name}", line) == "ok new\n"
    places[name] = Place { generation }
    return
  }

  waiting = copy place.events[place.acknowledged..]
  if place.is_connected {
    expect send_last("other", line) == in_use
  } else if waiting.find_where(((_, sent)) => is_too_wide(sent, generation)) is some(at) {
    expect send_last("other", line).contains("waiting event {place.acknowledged + at + 1} was")
  } else {
    place.generation = generation
    place.is_connected = true
    expect send("{name}", line) == "ok {waiting.size}\n" + place.lines_after(place.acknowledged)
  }
}

fn expect_publish(edit places: Map<Int, Place>, generation: Generation, value: Int) {
  reply = visit("publish t {generation.declared}\nsend {numbered(generation, value)}")
  if places.any((_, place) => is_too_wide(generation, place.generation)) {
    expect reply.contains("refused incompatible")
    return
  }

  expect reply == "ok\nok {places.size}\n"
  for name in places.keys() {
    edit place = places.get(name) else panic("it's a key")
    place.events.push((value, generation))
    if place.is_connected {
      expect receive("{name}") == place.lines_after(place.events.size - 1)
    }
  }
}

test "named subscriptions behave as plain lists of events do" (steps: SubscriptionSteps)
    with scenarios {
  with_server(() => {
    var places = Map<Int, Place>()
    expect_resume(edit places, 0, :widened)
    for i, step in steps {
      match step {
        :resume(name, generation) => expect_resume(edit places, name, generation)
        :publish(generation) => expect_publish(edit places, generation, i)
        :leave(name) => if edit places.get(name) is some(place) and place.is_connected {
          leave("{name}")
          place.is_connected = false
        }
        :ack(name, which) => if edit places.get(name) is some(place) and place.is_connected {
          number = Int(which) % (place.events.size + 2)
          if number > place.events.size {
            expect send_last("{name}", "ack {number}") == bad_ack
            place.is_connected = false
          } else {
            expect send("{name}", "ack {number}") == ""
            place.acknowledged = max(place.acknowledged, number)
          }
        }
        :forget(name) => {
          reply: Text = match places.get(name) {
            none => unknown
            some(place) if place.is_connected => in_use
            some(place) => "ok {place.events.size - place.acknowledged}\n"
          }

          expect visit("forget t {name}") == reply
          if reply != in_use { _ = places.swap_remove(name) }
        }
      }
    }

    // The version that each left with is never refused.
    for name, place in places {
      if place.is_connected { leave("{name}") }
      expect visit("resume t {name} {place.generation.declared}")
        == "ok {place.events.size - place.acknowledged}\n" + place.lines_after(place.acknowledged)
    }
  })
}
