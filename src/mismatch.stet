// Why a reader's version can't read a writer's.
import ./version { path_within }

pub type Problem =
  | missing  // The reader requires a field that the writer doesn't have.
  | ambiguous(first: Text, second: Text)
  | shared_source  // The writer's field is also the source of another of the reader's.
  | narrowed(sent: Text, wanted: Text)
  | different_kinds(sent: Text, wanted: Text)

// The two paths differ if the field, or a record around it, was renamed.
pub data Mismatch { reader_path: Text = "", writer_path: Text = "", problem: Problem }

pub fn Mismatch.within(take self, writer_name: Str, reader_name: Str) -> Mismatch {
  @writer_path = path_within(writer_name, @writer_path)
  @reader_path = path_within(reader_name, @reader_path)
  self
}

pub Mismatch is Shown {
  fn text(self) -> Text {
    renamed: Text = if @writer_path == @reader_path {
      ""
    } else {
      " (the publisher's {@writer_path})"
    }

    reason: Text = match @problem {
      :missing => "the subscriber requires it, and the publisher doesn't have it"
      :ambiguous(first, second) => "it could be the publisher's {first} or {second}"
      :shared_source => "one of the publisher's fields would fill this and another"
      :narrowed(sent, wanted) => "the publisher's {sent} would be narrowed to {wanted}"
      :different_kinds(sent, wanted) =>
        "the publisher sends {sent}, and the subscriber reads {wanted}"
    }

    "{@reader_path}{renamed}: {reason}"
  }
}
