// Decides when memory is short, by the budget in sizes.stet. Events and newcomers are refused early
// enough that everything else can always go ahead. Lasting data may fill 70% of memory, and soon
// after that shared_state panics even at an ack, and the runtime starts to stop tasks.
part of talk

const allowance_released = tasks.Notify.new()

pub shared port Allowances = Holders { add, remove, count }
pub type Holders { publishers: Set<ClientId> = Set() }

default Allowances = Holders {}

fn Holders.add(edit self, publisher: ClientId) { @publishers.add(publisher) }
fn Holders.count(self) -> Size { @publishers.size }

fn Holders.remove(edit self, publisher: ClientId) {
  @publishers.swap_remove(publisher)
  allowance_released.wake_all()
}

unique type Allowance { publisher: ClientId } cleanup Allowances.remove(publisher)

// Waits for room to read a long line, and leave enough to publish it. Returns none if those who
// have the room are slow to finish with it.
fn wait_for_allowance(publisher: ClientId) -> Allowance? {
  while Allowances.count() >= long_lines_in_working_memory
      and room_to_publish(publisher) < 2 * memory_per_long_line {
    if allowance_released.wait(1s) is not :woke { return none }
  }

  Allowances.add(publisher)
  Allowance { publisher }
}

fn has_room_to_join() -> Bool {
  spare_memory(shared_state.read(Shared, state => state.growth_from_join())) > 0
}

fn room_to_publish(publisher: ClientId) -> Size {
  spare_memory(shared_state.read(Shared, state => state.growth_from_event(publisher)))
}

// Returns how many more bytes the shared state may keep, in whole MiB, if its tables also take
// `growth`. It stops counting at what any event's lines would fit in.
fn spare_memory(growth: Int) -> Size {
  for_long_lines = max(Allowances.count() - long_lines_in_working_memory, 0) * memory_per_long_line
  kept_free = max(working_memory, growth + memory_for_connections()) + for_long_lines
  if config.has_memory_for_growth(kept_free + room_for_any_event) { return room_for_any_event }
  steps = room_for_any_event / mib
  mib * steps.partition_point(n => config.has_memory_for_growth(kept_free + (n + 1) * mib))
}

// This counts absent subscriptions too, since they may return however short memory is.
fn memory_for_connections() -> Int {
  clients = shared_state.read(Shared, state => state.client_count())
  if clients * memory_per_busy_client <= working_memory {
    return clients * memory_per_busy_client  // This saves a slow call for each event.
  }

  min(clients, options.effective_max_connections()) * memory_per_busy_client
}
