// Every refusal that a client can get, and how it's worded.
import scan
import shared_state
import ./broker { Shared }
import ./declaration
import ./event { Misfit }
import ./mismatch { Mismatch }
import ./sizes { max_line_size, max_versions }
import ./subscription { Unreadable }
import ./topic { Role }
import ./version { Type }

// Failing with this tells the client why, and closes the connection. To keep that open, send its
// lines instead.
pub type Refused { code: Text, explanation: Text, mismatches: List<Mismatch> = [] }

pub fn Refused.lines(self) -> Text {
  @mismatches.map(mismatch => "field {mismatch}\n").join("") + "refused {@code} {@explanation}\n"
}

pub fn bad_command(explanation: Str) -> Refused { Refused { code: "bad-command", explanation } }

pub fn too_long() -> Refused {
  Refused { code: "too-long", explanation: "a line has at most {max_line_size} bytes" }
}

// `spelling` says what a name may be.
pub fn bad_topic(spelling: Str) -> Refused {
  Refused { code: "bad-topic", explanation: "a topic's name is {spelling}" }
}

pub fn bad_name(spelling: Str) -> Refused {
  Refused { code: "bad-name", explanation: "a subscription's name is {spelling}" }
}

pub fn bad_version(error: scan.ParseError) -> Refused {
  Refused { code: "bad-version", explanation: "column {error.column}: {error.message}" }
}

pub fn bad_event(misfit: Misfit) -> Refused {
  Refused { code: "bad-event", explanation: "{misfit}" }
}

pub fn bad_ack() -> Refused {
  Refused { code: "bad-ack", explanation: "expected the number of an event that was delivered" }
}

pub fn in_use() -> Refused {
  Refused { code: "in-use", explanation: "that subscription is connected" }
}

pub fn unknown() -> Refused {
  Refused { code: "unknown", explanation: "there's no such subscription" }
}

pub fn full() -> Refused {
  Refused { code: "full", explanation: "the broker has no room, so try again later" }
}

pub fn too_slow() -> Refused {
  Refused { code: "too-slow", explanation: "you fell too far behind, and missed later events" }
}

fn incompatible(explanation: Str, mismatches: [Mismatch]) -> Refused {
  Refused { code: "incompatible", explanation, mismatches }
}

pub fn incompatible_pair(mismatches: [Mismatch]) -> Refused {
  incompatible("the second version can't read the first", mismatches)
}

pub fn unreadable(oldest: Unreadable) -> Refused {
  sent_as = declaration.written(oldest.sent_as.value)
  incompatible("waiting event {oldest.number} was sent as {sent_as}", oldest.mismatches)
}

// For a client that the topic has no place for.
pub fn kept_out(role: Role, topic_name: Str, refusal: topic.Refusal) -> Refused {
  match refusal {
    :conflict(version, mismatches) => {
      other: Text = match role {
        :publisher => "{reader_of(topic_name, version)} reads"
        :subscriber => "a connected publisher sends"
      }

      incompatible("{other} {declaration.written(version.value)}", mismatches)
    }
    :too_many_versions => Refused {
      code: "too-many-versions",
      explanation: "the topic's {role.name}s already use {max_versions} versions",
    }
  }
}

fn reader_of(topic_name: Str, version: Frozen<Type>) -> Text {
  name = shared_state.read(Shared, state => state.absent_reader(topic_name, version))
    else return "a connected subscriber"
  "the absent subscription {name}"
}
