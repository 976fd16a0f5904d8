// The commands of a connection that has no role yet: publish, subscribe, resume, forget and
// compare.
part of talk

const max_name_size = 128  // of a topic or a subscription
const spelling: Text = "1 to {max_name_size} letters, digits, '_', '-' or '.'"

// However the connection ends, even in a panic, its Member is dropped, and that runs the cleanup.
unique type Member { id: ClientId, version_size: Size } cleanup leave(id)

fn leave(id: ClientId) {
  shared_state.change(Shared, (state, _) => state.remove_client(id))
}

// However the connection ends, its subscription becomes absent.
unique type Presence { id: ClientId, greeting: Text } cleanup disconnect(id)

fn disconnect(id: ClientId) {
  shared_state.change(Shared, (state, _) => state.disconnect(id))
  broker.recheck_roll_calls()
}

// `request` is a topic's name and a version.
fn join(newcomer: Newcomer, request: Str) -> Member fails Refused {
  proved require newcomer is not :named(_)

  (topic_name, declared) = split_word(request)
  check_topic_name(topic_name)
  version = parse_version(declared)
  if not has_room_to_join() { fail refusals.full() }
  id = shared_state.change(
    Shared,
    (state, _) => state.admit(newcomer, topic_name, version),
  ) catch refusal {
    fail refusals.kept_out(newcomer.role(), topic_name, refusal)
  }

  Member { id, version_size: declaration.written(version.value).size }
}

// `request` is a topic's name, a subscription's and a version.
fn resume(request: Str) -> Presence fails Refused {
  (topic_name, rest) = split_word(request)
  (name, declared) = split_word(rest)
  check_names(topic_name, name)
  version = parse_version(declared)
  has_room = has_room_to_join()
  resumed = shared_state.change(
    Shared,
    (state, _) => state.resume(topic_name, name, version, has_room),
  ) catch failure {
    fail match failure {
      InUse(_) => refusals.in_use()
      NoRoomToJoin(_) => refusals.full()
      topic.Refusal(refusal) => refusals.kept_out(:subscriber, topic_name, refusal)
      Unreadable(oldest) => refusals.unreadable(oldest)
    }
  }

  greeting: Text = if resumed.waiting is some(count) { "ok {count}\n" } else { "ok new\n" }
  Presence { id: resumed.id, greeting }
}

// Returns the reply. `request` is a topic's name and a subscription's.
fn forget(request: Str) -> Text fails Refused {
  (topic_name, rest) = split_word(request)
  name = rest.trim()
  check_names(topic_name, name)
  count = shared_state.change(Shared, (state, _) => state.forget(topic_name, name)) catch failure {
    return match failure {
      InUse(_) => refusals.in_use().lines()
      Unknown(_) => refusals.unknown().lines()
    }
  }

  "ok {count}\n"
}

// Returns the reply. `request` is a publisher's version and a subscriber's, and no topic is
// involved.
fn compare(request: Str) -> Text fails Refused {
  (writer, reader) = declaration.parse_pair(request) catch e { fail refusals.bad_version(e) }
  _ = conversion.between(Frozen.of(writer), Frozen.of(reader)) catch incompatible {
    return refusals.incompatible_pair(incompatible.mismatches).lines()
  }

  "ok\n"
}

fn parse_version(declared: Str) -> Frozen<Type> fails Refused {
  Frozen.of(declaration.parse(declared) catch e { fail refusals.bad_version(e) })
}

fn check_names(topic_name: Str, name: Str) fails Refused {
  check_topic_name(topic_name)
  if not is_name(name) { fail refusals.bad_name(spelling) }
}

fn check_topic_name(name: Str) fails Refused {
  if not is_name(name) { fail refusals.bad_topic(spelling) }
}

fn is_name(name: Str) -> Bool {
  1 <= name.size <= max_name_size
    and name.bytes.all(byte => byte.is_letter() or byte.is_digit() or byte is '_' | '-' | '.')
}
